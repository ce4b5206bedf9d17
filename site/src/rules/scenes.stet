// The places that a visitor can start from. Each is carved with the visitor's own tools.
import ./rock { Rock }

// `head_start` is how many seconds are run as a time-lapse, so that there's soon something to see.
pub table Scene | title: Str         | head_start: Int {
  neighbors     | "Three neighbors"  | 60
  twins         | "Shared plumbing"  | 30
  giant         | "Sleeping giant"   | 40
  organ         | "Organ pipes"      | 25
  untouched     | "Untouched ground" | 0
}

pub fn Scene.rock(self) -> Rock {
  var rock = Rock()
  rock.trace(:heat, [(0, 37), (14, 36), (40, 37), (58, 36), (76, 37), (96, 36), (111, 37)])
  match self {
    :neighbors => carve_neighbors(edit rock)
    :twins => carve_twins(edit rock)
    :giant => carve_giant(edit rock)
    :organ => carve_organ(edit rock)
    :untouched => {}
  }

  rock
}

// From left to right, a pool, a geyser and a steam vent.
fn carve_neighbors(edit rock: Rock) {
  rock.trace(:chamber, [(12, -1), (22, -1), (19, 3), (15, 3), (17, 8), (16, 16), (17, 27)])

  rock.trace(:throat, [(50, 0), (50, 7), (52, 13), (51, 20), (52, 26)])
  rock.trace(:chamber, [(48, 29), (52, 27), (56, 28)])

  rock.trace(:heat, [(92, 35), (96, 30), (98, 27), (100, 31), (104, 35), (97, 34)])
  rock.trace(:throat, [(94, 0), (94, 8), (96, 15), (97, 24)])
  rock.trace(:chamber, [(96, 26), (100, 27)])
}

fn carve_twins(edit rock: Rock) {
  rock.trace(:throat, [(42, 0), (42, 12), (46, 27)])
  rock.trace(:throat, [(70, 0), (70, 10), (66, 27)])
  rock.trace(:chamber, [(44, 29), (49, 29)])
  rock.trace(:chamber, [(63, 28), (67, 27)])
  rock.trace(:throat, [(49, 30), (56, 31), (63, 29)])
}

fn carve_giant(edit rock: Rock) {
  rock.trace(:throat, [(56, 0), (56, 24)])
  rock.trace(:chamber, [(46, 30), (66, 30), (61, 26), (56, 24), (51, 26), (58, 27)])

  rock.trace(:gravel, [(78, 9), (90, 7), (106, 11)])
  rock.trace(:chamber, [(88, 0), (94, 0), (91, 4)])
}

// The same chamber at five depths.
fn carve_organ(edit rock: Rock) {
  for (column, depth) in [(16, 22), (36, 26), (56, 28), (76, 31), (96, 33)] {
    rock.trace(:throat, [(column, 0), (column, depth)])
    rock.trace(:chamber, [(column - 1, depth), (column + 1, depth)])
  }
}
