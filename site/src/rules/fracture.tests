import ../helpers/playing { drag, kinds_after, kinds_made_by, tick, undo }
import ../helpers/rocks { hot_bedrock, mouth }
import ../world { World }

test "a sealed chamber in cool rock stays sealed" {
  var rock = hot_bedrock()
  rock.trace(:chamber, [(mouth - 1, 14), (mouth + 1, 14)])
  expect kinds_made_by(rock) == []
}

test "a sealed chamber over hot rock cracks its own way to the surface, and becomes a geyser" {
  var rock = hot_bedrock()
  rock.trace(:chamber, [(mouth - 1, 29), (mouth + 1, 29)])
  expect kinds_made_by(rock) == [:geyser]
}

// The hot rock begins at row 35 here, and a chamber reaches two meters below its center.
fn opens_a_vent(row: Int, half_width: Int) -> Bool {
  var world = World(:untouched)
  drag(edit world, :chamber, (43 - half_width, row), (43 + half_width, row))
  not kinds_after(edit world, 80).is_empty()
}

test "as the guide says, a sealed chamber a few meters above the hot rock breaks out" {
  set_time_limit(120s)
  meters = each(2..=5)
  expect opens_a_vent(32 - meters, each(0, 3, 8))
}

test "a sealed chamber that's cut into the hot rock stays sealed" {
  set_time_limit(120s)
  expect not opens_a_vent(35, each(0, 3))
}

test "the pressure in a sealed chamber builds smoothly until it cracks" {
  var world = World(:untouched)
  drag(edit world, :chamber, (50, 29), (60, 29))
  (cells, middle) = (world.park.ground.hollows.size, 29 * grid.columns + 55)
  expect kinds_after(edit world, 25) == []
  while world.park.ground.hollows.size == cells {
    was = world.park.ground.waters.cells[middle].pressure()
    tick(edit world)
    expect (Int(world.park.ground.waters.cells[middle].pressure()) - was).abs() < bar
  }
}

// A sealed chamber whose crack has been running for this many ticks.
fn cracking_chamber(ticks: Int) -> World {
  var world = World(:untouched)
  drag(edit world, :chamber, (50, 29), (52, 29))
  cells = world.park.ground.hollows.size
  while world.park.ground.hollows.size == cells { tick(edit world) }
  for _ in 0..ticks { tick(edit world) }
  world
}

test "undoing a chamber as it cracks leaves untouched ground" {
  var world = cracking_chamber(10)
  undo(edit world)
  expect kinds_after(edit world, 5) == [] and world.park.ground.hollows.is_empty()
}

// Whether there's a way down from this open cell to the row, through open cells.
fn leads_down(rock: Rock, from: Place, row: Int) -> Bool {
  var found = Set.of([from]), waiting: List<Place> = [from]
  while waiting.pop() is some(place) {
    if grid.row_of(place) >= row { return true }
    for neighbor in grid.neighbors(place) {
      if neighbor is some(next) and rock.is_open(next) and not found.has(next) {
        found.add(next)
        waiting.push(next)
      }
    }
  }

  false
}

type CrackTicks = Int where 0 <= it <= 50
type FillColumn = Int where 44 <= it <= 54
type FillRow = Int where 0 <= it <= 27

test "wherever a running crack is filled, it only grows while it's joined to its chamber" (
  ticks: CrackTicks,
  column: FillColumn,
  row: FillRow,
  is_across: Bool,
) {
  set_time_limit(120s)
  var world = cracking_chamber(ticks)
  drag(edit world, :fill, (column, row), (if is_across { 98 - column } else { column }, row))
  for _ in 0..2 * ticks_per_second {
    was = copy world.park.ground.rock
    tick(edit world)
    for hollow in world.park.ground.hollows {
      expect was.is_open(hollow.place) or leads_down(world.park.ground.rock, hollow.place, 29)
    }
  }
}
