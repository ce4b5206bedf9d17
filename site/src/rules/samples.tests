// Small pieces of plumbing that several tests use. Each opens at column 20.
import ./rock { Rock, Spot, Tool }

pub const mouth = 20

pub fn dig(edit rock: Rock, tool: Tool, from: (Int, Int), to: (Int, Int)) {
  rock.stroke(tool, Spot { column: from.0, row: from.1 }, Spot { column: to.0, row: to.1 })
}

pub fn hot_bedrock() -> Rock {
  var rock = Rock()
  dig(edit rock, :heat, (0, 36), (60, 36))
  rock
}

pub fn throat_and_chamber(depth: Int, take rock: Rock = hot_bedrock()) -> Rock {
  dig(edit rock, :throat, (mouth, 0), (mouth, depth))
  dig(edit rock, :chamber, (mouth - 3, depth), (mouth + 3, depth))
  rock
}

pub fn wide_shaft() -> Rock {
  var rock = hot_bedrock()
  dig(edit rock, :chamber, (mouth, 0), (mouth, 28))
  rock
}
