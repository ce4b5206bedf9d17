// What a cell trades with the rock, the air and its neighbors: heat and groundwater.
import ./boiling { degree, meter_of_water }
import ./cell { full }
import ./grid { Place }
import ./hollows { Hollow }
import ./timing { ticks_per_second }
import ./waters { Waters }

const air_celsius = 10

// Each is the calories that cross a square meter in a second, for each degree of difference.
const from_hot_wall = 50_000
const to_cool_wall = 5000
const to_air = 300_000
const through_water = 500_000
const by_overturning = 12_000_000

// The grams that seep into an empty cell of cold stone each second.
const seepage = 80_000

// These change slowly, so they're worked out once in a tick, and not at each step of the flow.
pub fn tick(hollows: [Hollow], edit waters: Waters) {
  proved require every hollow in hollows { hollow.is_in(waters.rock) }
  claim waters.rock == old waters.rock and waters.air == old waters.air

  for hollow in hollows {
    touch_walls(hollow, edit waters)
    seep(hollow, edit waters)
    if hollow.is_at_surface() { cool_in_air(hollow.place, edit waters) }
    if hollow.left is some(left) { mix(hollow.place, left, through_water, edit waters) }

    // Hot water can rise past cold only where there's room, which is why a narrow throat traps
    // heat.
    upward = if hollow.walls == 0 { by_overturning } else { through_water }
    if hollow.above is some(above) { mix(hollow.place, above, upward, edit waters) }
  }
}

fn calories(conductance: Int, difference: Int) -> Int {
  conductance * difference / (degree * ticks_per_second)
}

fn touch_walls(hollow: Hollow, edit waters: Waters) {
  difference = hollow.surroundings.celsius * degree - waters.cells[hollow.place].temperature()
  conductance = if difference > 0 { from_hot_wall } else { to_cool_wall }
  waters.warm(hollow.place, calories(conductance * hollow.walls, difference))
}

// Groundwater comes in until a cell's pressure matches the aquifer's. That's a little less than
// cold water would give, so that warm water stands at the brim and doesn't pour over it.
fn seep(hollow: Hollow, edit waters: Waters) {
  proved require hollow.is_in(waters.rock)

  aquifer_pressure = (90 * grid.row_of(hollow.place) + 80) * meter_of_water / 100
  shortfall = max(aquifer_pressure - waters.cells[hollow.place].pressure(), 0)
  most = seepage * hollow.surroundings.wetness / (100 * ticks_per_second)
  waters.seep(hollow.place, most * shortfall / aquifer_pressure)
}

fn cool_in_air(place: Place, edit waters: Waters) {
  cell = waters.cells[place]
  conductance = to_air * min(cell.water, full) / full
  waters.warm(place, calories(conductance, air_celsius * degree - cell.temperature()))
}

// `outward` is the conductance if `place` is the hotter of the two.
fn mix(place: Place, neighbor: Place, outward: Int, edit waters: Waters) {
  (here, there) = (waters.cells[place], waters.cells[neighbor])
  contact = min(min(here.water, there.water), full)
  difference = here.temperature() - there.temperature()
  if difference > 0 {
    waters.conduct(place, neighbor, calories(outward * contact / full, difference))
  } else {
    waters.conduct(neighbor, place, calories(through_water * contact / full, -difference))
  }
}
