// Water that has no way out gets hotter and hotter, until it cracks the rock above it.
import bytes { Bytes }
import ./boiling { bar, boiling_point, meter_of_water }
import ./cracks { Cracks }
import ./grid { Place }
import ./ground { Ground }
import ./rock { Rock, Spot }
import ./timing { ticks_per_second }

const ticks_per_meter = 2

// After a crack, the pressure is given this long to fall before there can be another.
const rest_ticks = 25 * ticks_per_second

// `course` is the cells of the crack that's running, if one is, from the roof that failed to its
// tip.
pub type Fracture { course: List<Spot> = [], ticks_to_wait: Int = 0 }

pub Fracture is Bytes

pub fn Fracture.new() -> Fracture { Fracture {} }

// Returns the rock as it now is, if a crack has grown.
pub fn Fracture.tick(edit self, ground: Ground, edit cracks: Cracks) -> Rock? {
  @ticks_to_wait -= 1
  if @ticks_to_wait > 0 { return none }
  @ticks_to_wait = ticks_per_meter

  // Nothing drives a crack once any of it has been filled in.
  if @course.any(spot => not ground.rock.is_open(grid.place_at(spot.column, spot.row))) {
    @course.clear()
  }

  if @course.is_empty() { @course.push(try failing_roof(ground)) }
  from = @course[@course.size - 1]
  to = Spot { column: (from.column + swerve(from)).clamp(0, grid.columns - 1), row: from.row - 1 }
  for spot in [Spot { ..from, row: to.row }, to] {
    @course.push(spot)
    cracks.extend(place_of(@course[0]), place_of(spot), ground.rock)
  }

  if to.row == 0 or ground.rock.is_open(grid.place_at(from.column, to.row)) {
    (@course, @ticks_to_wait) = ([], rest_ticks)
  }

  var rock = ground.rock
  rock.stroke(:throat, from, to)
  rock
}

fn place_of(spot: Spot) -> Place {
  grid.place_at(spot.column, spot.row) else panic("a crack stays in the grid")
}

// The highest cell whose roof can't hold it.
fn failing_roof(ground: Ground) -> Spot? {
  hollow = try ground.hollows.first_where(
    hollow => hollow.above is none
      and not hollow.is_at_surface()
      and is_overloaded(hollow.place, ground)
  )
  Spot { column: grid.column_of(hollow.place), row: grid.row_of(hollow.place) }
}

// The water has to be hot enough to keep up the pressure, so the knock of a passing surge doesn't
// count.
fn is_overloaded(place: Place, ground: Ground) -> Bool {
  strength = 4 * bar + 2 * grid.row_of(place) * meter_of_water
  cell = ground.waters.cells[place]
  cell.pressure() > strength and cell.temperature() > boiling_point(strength)
}

// A step to the left or the right at about one spot in five, in no plain pattern.
fn swerve(spot: Spot) -> Int {
  match (spot.row * spot.row * 5 + spot.row + spot.column * 3) % 11 {
    0 => -1
    4 => 1
    else => 0
  }
}
