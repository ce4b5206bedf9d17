// Moves water and steam through the passages. The speeds here are floats, but they only decide how
// many whole grams to ask Waters to move, so no error in them can change a total.
import ./boiling { degree, meter_of_water }
import ./cell { Cell, expansion, full }
import ./grid { Place, cell_count }
import ./hollows { Hollow }
import ./timing { steps_per_second }
import ./waters { Waters }

const step_seconds = 1.0 / F64(steps_per_second)

// Speeds are in meters a second. Gravity is three times the Earth's, so that things move briskly.
const gravity = 29.0
const bubble_speed = 4.0

// At this speed, a cell that drains through all four sides is emptied in exactly one step.
pub const top_speed = 60.0

// Water has to climb over a rim to leave a mouth, or every ripple would drain a pool a little.
const rim_height = 3.0

const open_water_drag = 0.3
const drag_per_wall = 0.25
const turbulent_drag = 0.03

// A step is too long for a cell that's stiffer than this. Its push would overshoot, and come back
// harder at each step. So that push is eased, and a cell that's twice as stiff also brakes a
// current.
const most_stiffness = 9.0

// Water is lighter by this share for each degree, which drives convection wherever there's room.
const lightening = 0.001

// The speeds through a cell's top and left sides.
pub data Current { up: F64 = 0.0, left: F64 = 0.0 }

// The grams that have left a mouth, and the greatest speed at which they did.
pub data Discharge { water: Int = 0, steam: Int = 0, speed: F64 = 0.0 }

// Whether a discharge has all the grams of these parts, and the speed of the fastest.
pub spec fn is_total_of(total: Discharge, parts: [Discharge]) -> Bool {
  total.water == parts.sum(part => part.water)
    and total.steam == parts.sum(part => part.steam)
    and (every part in parts { not (part.speed > total.speed) })
    and (not (total.speed > 0.0) or any part in parts { part.speed == total.speed })
}

pub spec fn grams_in(discharges: [Discharge]) -> Int {
  discharges.sum(part => part.water + part.steam)
}

pub fn Discharge.add(edit self, more: Discharge) {
  @water += more.water
  @steam += more.steam
  @speed = max(@speed, more.speed)
}

// A cell as it was when the step began. `head` is its pressure in meters of water, and `weight` is
// 1.0 for a cell that's full of freezing water.
data Gauge {
  head: F64 = 0.0,
  weight: F64 = 0.0,
  water: F64 = 0.0,
  steam: F64 = 0.0,
  stiffness: F64 = 0.0,
}

const open_air = Gauge {}

fn Gauge.of(cell: Cell) -> Gauge {
  water = F64(min(cell.water, full))
  Gauge {
    head: F64(cell.pressure()) / F64(meter_of_water),
    weight: water / F64(full) * (1.0 - lightening * F64(cell.temperature()) / F64(degree)),
    water,
    steam: F64(cell.steam),
    stiffness: cell.stiffness(),
  }
}

fn Gauge.is_nearly_empty(self) -> Bool { @water + @steam * F64(expansion) < 0.05 * F64(full) }

pub type Flow { pub readonly currents: List<Current>, gauges: List<Gauge> }

pub fn Flow.new() -> Flow {
  Flow { currents: List.filled(cell_count, Current {}), gauges: List.filled(cell_count, open_air) }
}

// The currents that aren't still. The gauges needn't be kept, since each step reads them afresh.
pub fn Flow.kept(self) -> Map<Place, Current> {
  var moving = Map<Place, Current>()
  for place in 0..cell_count {
    if @currents[place] != Current {} { moving[place] = @currents[place] }
  }

  moving
}

pub fn Flow.restore(moving: Map<Place, Current>) -> Flow {
  Flow {
    ..Flow(),
    currents: List.filled_by(cell_count, place => moving.get(place) else Current {}),
  }
}

// Adds what leaves each column of the surface to `discharges`.
pub fn Flow.step(
  edit self,
  hollows: [Hollow],
  edit waters: Waters,
  edit discharges: List<Discharge>,
) {
  proved require every hollow in hollows { hollow.is_in(waters.rock) }
  claim waters.rock == old waters.rock and discharges.size == old discharges.size

  // Just what goes into the air is reported, and never at a column that's solid rock.
  claim grams_in(discharges) - grams_in(old discharges) == waters.air - old waters.air
  claim every column in 0..min(discharges.size, cell_count) {
    waters.rock.blocks[column].is_open or identical(discharges[column], (old discharges)[column])
  }

  for hollow in hollows { @gauges[hollow.place] = Gauge.of(waters.cells[hollow.place]) }
  for hollow in hollows {
    var current = Current {}
    if hollow.left is some(left) { current.left = @push_sideways(hollow, left, edit waters) }
    if hollow.above is some(above) { current.up = @push_up(hollow, above, edit waters) }
    if hollow.is_at_surface() {
      discharge = @spill(hollow, edit waters)
      discharges[hollow.place].add(discharge)
      current.up = discharge.speed
    }

    @currents[hollow.place] = current
  }
}

// Forgets the current in a cell that has been filled with rock.
pub fn Flow.stop(edit self, place: Place) { @currents[place] = Current {} }

fn Flow.push_sideways(self, hollow: Hollow, left: Place, edit waters: Waters) -> F64 {
  proved require hollow.is_in(waters.rock), hollow.left == left

  (here, there) = (@gauges[hollow.place], @gauges[left])
  speed = accelerate(@currents[hollow.place].left, here, there, 0.0, hollow.walls)
  @carry(hollow.place, left, speed, edit waters)
  speed
}

fn Flow.push_up(self, hollow: Hollow, above: Place, edit waters: Waters) -> F64 {
  proved require hollow.is_in(waters.rock), hollow.above == above

  (here, there) = (@gauges[hollow.place], @gauges[above])
  speed = accelerate(@currents[hollow.place].up, here, there, 1.0, hollow.walls)
  @carry(hollow.place, above, speed, edit waters)

  // Whatever the current does, bubbles rise through it and water falls into any room below.
  bubbles = carried(here.steam, bubble_speed)
  drips = carried(there.water * (1.0 - here.water / F64(full)), bubble_speed)
  if bubbles > 0 { waters.move(hollow.place, above, 0, bubbles) }
  if drips > 0 { waters.move(above, hollow.place, drips, 0) }
  speed
}

fn Flow.spill(self, hollow: Hollow, edit waters: Waters) -> Discharge {
  here = @gauges[hollow.place]
  speed = max(accelerate(@currents[hollow.place].up, here, open_air, rim_height, hollow.walls), 0.0)
  parcel = waters.release(
    hollow.place,
    carried(here.water, speed),
    carried(here.steam, speed + bubble_speed),
  )
  Discharge { water: parcel.water, steam: parcel.steam, speed }
}

fn Flow.carry(self, here: Place, there: Place, speed: F64, edit waters: Waters) {
  proved require waters.rock.blocks[here].is_open, waters.rock.blocks[there].is_open

  (from, to) = if speed > 0.0 { (here, there) } else { (there, here) }
  source = @gauges[from]
  waters.move(from, to, carried(source.water, speed.abs()), carried(source.steam, speed.abs()))
}

// The next speed of a current toward a cell that's `rise` meters higher.
fn accelerate(speed: F64, here: Gauge, there: Gauge, rise: F64, walls: Int) -> F64 {
  weight = (here.weight + there.weight) / 2.0
  push = (here.head - there.head - weight * rise) * gravity * step_seconds
  overshoot = max(here.stiffness, there.stiffness) / most_stiffness
  pushed = speed / max(overshoot / 2.0, 1.0) + push / max(overshoot, 1.0)

  // A current dies away once there's nothing left to feed it.
  is_starved = if pushed > 0.0 { here.is_nearly_empty() } else { there.is_nearly_empty() }
  friction = (drag_per_wall * F64(walls) + turbulent_drag * pushed.abs()) * (weight + 0.1)
  drag = friction + (if is_starved { 12.0 } else { open_water_drag })
  (pushed / (1.0 + drag * step_seconds)).clamp(-top_speed, top_speed)
}

// How many of a cell's grams cross its side in one step at this speed.
fn carried(grams: F64, speed: F64) -> Size {
  (grams * speed * step_seconds).to_int_clamped(0, full)
}
