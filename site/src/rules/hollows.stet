// The open cells, with all that the simulation needs to know about the rock around each.
import ./geotherm { Surroundings }
import ./grid { Place, cell_count }
import ./rock { Rock }

// `above` and `left` are those neighbors if they're open, so each join between two cells is listed
// once.
pub data Hollow {
  place: Place,
  above: Place?,
  left: Place?,
  walls: Int,
  surroundings: Surroundings,
}

// Whether a hollow and the neighbors that it's joined to are all open.
pub spec fn Hollow.is_in(self, rock: Rock) -> Bool {
  rock.blocks[@place].is_open
    and (if @above is some(above) { rock.blocks[above].is_open })
    and (if @left is some(left) { rock.blocks[left].is_open })
}

// Whether these are all the rock's open cells, once each.
pub spec fn are_all_of(hollows: [Hollow], rock: Rock) -> Bool {
  (every hollow in hollows { hollow.is_in(rock) })
    and (every later in 0..hollows.size {
      every k in 0..later { hollows[k].place < hollows[later].place }
    })
    and (every place in 0..cell_count {
      if rock.blocks[place].is_open {
        any hollow in hollows { hollow.place == place }
      }
    })
}

pub fn find(rock: Rock, survey: [Surroundings]) -> List<Hollow> {
  claim are_all_of(result, rock)

  var hollows = List<Hollow>()
  for place in 0..cell_count {
    if not rock.is_open(place) { continue }
    (above, left) = (grid.above(place), grid.left_of(place))
    hollows.push(Hollow {
      place,
      above: if rock.is_open(above) { above } else { none },
      left: if rock.is_open(left) { left } else { none },
      walls: rock.walls_around(place),
      surroundings: survey[place],
    })
  }

  hollows
}

pub fn Hollow.is_at_surface(self) -> Bool { @place < grid.columns }
