// Tells the cracks from the carving, so that a stroke can be taken back without them. A crack is
// known by the cell where it began, which is the one under the roof that failed.
import bytes { Bytes }
import ./grid { Place, cell_count }
import ./rock { Block, BlockCode, Material, Rock }
import ./runs { Runs }

// Why a cell is open. `is_carved` says whether it would be with no cracks, and `cracks` are those
// that run through it.
data Causes { is_carved: Bool, cracks: Set<Place> = Set() }

// `cells` are those that a crack has run through, and that haven't been filled since.
pub type Cracks { cells: Map<Place, Causes> = Map() }
  // A crack only runs upward.
  // allow(slow-guard): only a few cracks run through any cell.
  claim every place, causes in @cells {
    every crack in causes.cracks { place < crack }
  }

// The cells that a stroke has changed, each as it was before.
pub type Stroke { cells: Map<Place, Former> = Map() }
  claim every place, former in @cells {
    every crack in former.plugged { place < crack }
  }

// `plugged` are the cracks that ran through a cell until the stroke filled it.
data Former { material: Material, is_carved: Bool, plugged: Set<Place> = Set() }

pub Cracks is Bytes

pub fn Cracks.new() -> Cracks { Cracks {} }
pub fn Stroke.new() -> Stroke { Stroke {} }

// Fifty strokes can have far more cells than the park, so they're kept as runs. `blocks` has a code
// for every cell of the grid.
pub data KeptStroke { blocks: Runs, plugged: Map<Place, Set<Place>> }

const untouched = 6

pub Stroke is StandIn {
  fn stand_in(self) -> KeptStroke {
    var codes = List.filled(cell_count, untouched), plugged = Map<Place, Set<Place>>()
    for place, former in @cells {
      codes[place] = Block { material: former.material, is_open: former.is_carved }.code()
      if not former.plugged.is_empty() { plugged[place] = former.plugged }
    }

    KeptStroke { blocks: Runs.of(codes), plugged }
  }

  fn from_stand_in(take kept: KeptStroke) -> Stroke? {
    var stroke = Stroke()
    for k, code in try kept.blocks.spread(cell_count) {
      if code == untouched { continue }
      (place, block) = (Place(k), Block.from_code(try BlockCode.of(code)))
      plugged = kept.plugged.get(place) else Set<Place>()
      if plugged.any(crack => crack <= place) { return none }
      stroke.cells[place] = Former { material: block.material, is_carved: block.is_open, plugged }
    }

    stroke
  }
}

fn Cracks.causes_of(self, place: Place, rock: Rock) -> Causes {
  @cells.get(place) else Causes { is_carved: rock.is_open(place) }
}

// Notes that a crack is about to run through a cell, which may be open already.
pub fn Cracks.extend(edit self, crack: Place, place: Place, rock: Rock) {
  require place < crack

  var causes = @causes_of(place, rock)
  causes.cracks.add(crack)
  @cells[place] = causes
}

// A cell that has been filled is no longer part of any crack.
pub fn Cracks.follow(edit self, rock: Rock) { @cells.retain((place, _) => rock.is_open(place)) }

// Adds a change that's about to be made to the rock.
pub fn Stroke.extend(edit self, before: Rock, after: Rock, cracks: Cracks) {
  claim every place in 0..cell_count {
    @cells.has(place) == ((old @cells).has(place) or before.blocks[place] != after.blocks[place])
  }

  // A cell is remembered as it was when the stroke first changed it.
  claim every place, former in @cells {
    (former.material, former.is_carved)
      == if (old @cells).get(place) is some(first) {
        (first.material, first.is_carved)
      } else {
        (before.blocks[place].material, cracks.causes_of(place, before).is_carved)
      }
  }

  for place in 0..cell_count {
    if before.blocks[place] == after.blocks[place] { continue }
    causes = cracks.causes_of(place, before)
    (material, is_carved) = (before.blocks[place].material, causes.is_carved)
    edit former = @cells.get_or_insert(place, Former { material, is_carved })
    if not after.is_open(place) { former.plugged.add_all(causes.cracks) }
  }
}

// Whether a cell was open, and no longer is. This repeats `is_closed` on purpose.
spec fn closes(place: Place, before: Rock, after: Rock) -> Bool {
  before.blocks[place].is_open and not after.blocks[place].is_open
}

// Whether a cell is as it was before the stroke, but for the cracks that are left.
spec fn is_undone(place: Place, causes: Causes, stroke: Stroke, before: Rock, after: Rock) -> Bool {
  (was, block) = (before.blocks[place], after.blocks[place])
  is_cracked = any crack in causes.cracks { not closes(crack, before, after) }
  if stroke.cells.get(place) is some(former) {
    is_unplugged = any crack in former.plugged { not closes(crack, before, after) }
    block.material == former.material
      and block.is_open == (former.is_carved or is_cracked or is_unplugged)
  } else if any crack in causes.cracks { closes(crack, before, after) } {
    block == Block { ..was, is_open: causes.is_carved or is_cracked }
  } else {
    block == was
  }
}

// Returns the rock without its latest stroke, and without the cracks that began in what it opened.
pub fn Cracks.take_back(edit self, stroke: Stroke, before: Rock) -> Rock {
  claim every place in 0..cell_count {
    is_undone(place, (old self).causes_of(place, before), stroke, before, result)
  }

  // No cell changes but the stroke's, and those of a crack whose beginning has closed.
  claim every place in 0..cell_count {
    result.blocks[place] == before.blocks[place]
      or stroke.cells.has(place)
      or any crack in (old self).causes_of(place, before).cracks { closes(crack, before, result) }
  }

  // The deepest cells come first, so each crack's beginning is settled before the rest of it.
  var rock = before
  for place in reverse 0..cell_count {
    invariant every done in place..cell_count {
      is_undone(done, (old self).causes_of(done, before), stroke, before, rock)
    }

    invariant every k in 0..place {
      rock.blocks[k] == before.blocks[k] and identical(@cells.get(k), (old @cells).get(k))
    }

    var causes = @causes_of(place, before), material = before.blocks[place].material
    if stroke.cells.get(place) is some(former) {
      (material, causes.is_carved) = (former.material, former.is_carved)
      causes.cracks.add_all(former.plugged)
    } else if not causes.cracks.any(crack => is_closed(crack, before, rock)) {
      continue
    }

    causes.cracks.retain(crack => not is_closed(crack, before, rock))
    rock.put(place, Block { material, is_open: causes.is_carved or not causes.cracks.is_empty() })
    if causes.cracks.is_empty() { _ = @cells.swap_remove(place) } else { @cells[place] = causes }
  }

  rock
}

fn is_closed(crack: Place, before: Rock, after: Rock) -> Bool {
  before.is_open(crack) and not after.is_open(crack)
}
