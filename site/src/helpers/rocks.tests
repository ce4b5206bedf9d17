// The plumbing that several tests carve.
import ../rules/rock { Rock, Tool }

// The strokes of a throat down to a chamber. Left at its defaults, and on Untouched ground, this is
// what the tests call "the geyser".
pub fn geyser_strokes(column: Int = 66, depth: Int = 28) -> List<(Tool, (Int, Int), (Int, Int))> {
  [(:throat, (column, 0), (column, depth)), (:chamber, (column - 3, depth), (column + 3, depth))]
}

// The column where each of the rocks below opens.
pub const mouth = 20

pub fn hot_bedrock() -> Rock {
  var rock = Rock()
  rock.trace(:heat, [(0, 36), (60, 36)])
  rock
}

pub fn throat_and_chamber(depth: Int, take rock: Rock = hot_bedrock()) -> Rock {
  for (tool, from, to) in geyser_strokes(column: mouth, depth: depth) {
    rock.trace(tool, [from, to])
  }

  rock
}

pub fn wide_shaft() -> Rock {
  var rock = hot_bedrock()
  rock.trace(:chamber, [(mouth, 0), (mouth, 28)])
  rock
}
