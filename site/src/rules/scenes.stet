// The places that a visitor can start from. Each is carved with the visitor's own tools.
import ./rock { Rock }

// `head_start` is how many seconds are run as a time-lapse, so that there's soon something to see.
pub table Scene | title: Str         | head_start: Int {
  neighbors     | "Three neighbors"  | 60
  twins         | "Shared plumbing"  | 30
  giant         | "Sleeping giant"   | 40
  organ         | "Organ pipes"      | 25
  untouched     | "Untouched ground" | 0
}

pub fn Scene.rock(self) -> Rock {
  var rock = Rock()
  rock.trace(:heat, [
    (0, 37), (14, 36), (40, 37), (58, 36), (76, 37), (96, 36), (108, 37), (120, 36), (131, 37),
  ])
  match self {
    :neighbors => carve_neighbors(edit rock)
    :twins => carve_twins(edit rock)
    :giant => carve_giant(edit rock)
    :organ => carve_organ(edit rock)
    :untouched => {}
  }

  rock
}

// From left to right, a pool, a geyser and a steam vent.
fn carve_neighbors(edit rock: Rock) {
  rock.trace(:chamber, [(12, -1), (22, -1), (19, 3), (15, 3), (17, 8), (16, 16), (17, 27)])

  rock.trace(:throat, [(50, 0), (50, 7), (52, 13), (51, 20), (52, 26)])
  rock.trace(:chamber, [(48, 29), (52, 27), (56, 28)])

  rock.trace(:heat, [(92, 35), (96, 30), (98, 27), (100, 31), (104, 35), (97, 34)])
  rock.trace(:throat, [(94, 0), (94, 8), (96, 15), (97, 24)])
  rock.trace(:chamber, [(96, 26), (100, 27)])
}

fn carve_twins(edit rock: Rock) {
  rock.trace(:throat, [(52, 0), (52, 12), (56, 27)])
  rock.trace(:throat, [(80, 0), (80, 10), (76, 27)])
  rock.trace(:chamber, [(54, 29), (59, 29)])
  rock.trace(:chamber, [(73, 28), (77, 27)])
  rock.trace(:throat, [(59, 30), (66, 31), (73, 29)])
}

fn carve_giant(edit rock: Rock) {
  rock.trace(:throat, [(66, 0), (66, 24)])
  rock.trace(:chamber, [(56, 30), (76, 30), (71, 26), (66, 24), (61, 26), (68, 27)])

  rock.trace(:gravel, [(88, 9), (100, 7), (116, 11)])
  rock.trace(:chamber, [(98, 0), (104, 0), (101, 4)])
}

// The same chamber at five depths.
fn carve_organ(edit rock: Rock) {
  for (column, depth) in [(26, 22), (46, 26), (66, 28), (86, 31), (106, 33)] {
    rock.trace(:throat, [(column, 0), (column, depth)])
    rock.trace(:chamber, [(column - 1, depth), (column + 1, depth)])
  }
}
