// Small pieces of plumbing that several tests use. Each opens at column 20.
import ./rock { Rock }

pub const mouth = 20

pub fn hot_bedrock() -> Rock {
  var rock = Rock()
  rock.trace(:heat, [(0, 36), (60, 36)])
  rock
}

pub fn throat_and_chamber(depth: Int, take rock: Rock = hot_bedrock()) -> Rock {
  rock.trace(:throat, [(mouth, 0), (mouth, depth)])
  rock.trace(:chamber, [(mouth - 3, depth), (mouth + 3, depth)])
  rock
}

pub fn wide_shaft() -> Rock {
  var rock = hot_bedrock()
  rock.trace(:chamber, [(mouth, 0), (mouth, 28)])
  rock
}
