// The open cells, with all that the simulation needs to know about the rock around each.
import ./geotherm { Surroundings }
import ./grid { Place, cell_count }
import ./rock { Rock }

// `above` and `left` are those neighbors if they're open, so each join between two cells is listed
// once.
pub data Hollow {
  place: Place,
  above: Place?,
  left: Place?,
  walls: Int,
  surroundings: Surroundings,
}

// Whether a hollow and the neighbors that it's joined to are all open.
pub spec fn Hollow.is_in(self, rock: Rock) -> Bool {
  rock.blocks[@place].is_open
    and (if @above is some(above) { rock.blocks[above].is_open })
    and (if @left is some(left) { rock.blocks[left].is_open })
}

pub fn find(rock: Rock, survey: [Surroundings]) -> List<Hollow> {
  claim every hollow in result { hollow.is_in(rock) }

  var hollows = List<Hollow>()
  for place in 0..cell_count {
    if not rock.is_open(place) { continue }
    (above, left) = (grid.above(place), grid.left_of(place))
    hollows.push(Hollow {
      place,
      above: if rock.is_open(above) { above } else { none },
      left: if rock.is_open(left) { left } else { none },
      walls: rock.walls_around(place),
      surroundings: survey[place],
    })
  }

  hollows
}

pub fn Hollow.is_at_surface(self) -> Bool { @place < grid.columns }
