// How hot and how wet the rock is. There's so much of it that the passages don't change either.
import ./grid { Place, cell_count }
import ./rock { Material, Rock }
import ./waters { groundwater_celsius }

pub const hot_rock_celsius = 400
const celsius_per_meter = 3

// How many meters each material makes itself felt through stone.
const heat_reach = 24
const gravel_reach = 5

// `wetness` is how freely groundwater seeps in, as a percentage of the rate in cold stone.
pub data Surroundings { celsius: Int, wetness: Int }

pub fn survey(rock: Rock) -> List<Surroundings> {
  (heat, gravel) =
    (nearness(rock, :hot_rock, heat_reach), nearness(rock, :wet_gravel, gravel_reach))
  List.filled_by(cell_count, place => {
    from_depth = grid.row_of(place) * celsius_per_meter
    headroom = hot_rock_celsius - groundwater_celsius - from_depth
    warmth = from_depth + headroom * heat[place] * heat[place] / 10_000

    // The last few meters before hot rock are baked nearly dry.
    baked = max(heat[place] - 78, 0) * 4
    Surroundings {
      celsius: groundwater_celsius + warmth * (100 - gravel[place]) / 100,
      wetness: 100 - baked + 3 * gravel[place],
    }
  })
}

// For each cell, a percentage that's 100 in the material and falls to 0 at `reach` meters from it.
fn nearness(rock: Rock, material: Material, reach: Int) -> List<Int> {
  farthest = reach * 10
  var decimeters = rock.blocks.map(block => if block.material == material { 0 } else { farthest })
  for place in 0..cell_count { take_shortcut(edit decimeters, place, -1) }
  for place in reverse 0..cell_count { take_shortcut(edit decimeters, place, 1) }
  decimeters.map(distance => 100 - distance * 100 / farthest)
}

// Shortens a cell's distance by going through one of the four neighbors that a sweep has just
// passed.
fn take_shortcut(edit decimeters: List<Int>, place: Place, behind: Int) {
  (column, row) = (grid.column_of(place), grid.row_of(place))
  for (across, down, length) in [(1, 0, 10), (0, 1, 10), (1, 1, 14), (-1, 1, 14)] {
    neighbor = grid.place_at(column + across * behind, row + down * behind) else continue
    decimeters[place] = min(decimeters[place], decimeters[neighbor] + length)
  }
}
