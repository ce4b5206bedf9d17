import ../helpers/rocks { hot_bedrock, mouth, throat_and_chamber, wide_shaft }
import ./boiling { bar, degree, meter_of_water }
import ./cell { Cell, expansion, full }
import ./grid { Place }
import ./rock { Tool }
import ./waters { total_water }

fn under_mouth(depth: Int) -> Place { depth * columns + mouth }

// Returns all that came out of the mouth.
fn Ground.run(edit self, seconds: Int) -> Discharge {
  var total = Discharge {}
  for _ in 0..seconds * ticks_per_second { total.add(@tick()[mouth]) }
  total
}

test "groundwater fills a cold shaft, and the pressure is the weight of the water above" {
  var ground = Ground(throat_and_chamber(28, rock: Rock()))
  expect ground.run(50).steam == 0
  expect ground.waters.cells[mouth].water > full * 9 / 10
  for depth in [5, 15, 28] {
    pressure = ground.waters.cells[under_mouth(depth)].pressure()

    // The water has warmed a little, which makes it a few percent lighter.
    expect depth * meter_of_water * 95 / 100 <= pressure <= (depth + 1) * meter_of_water
  }
}

test "deep water passes 100 degrees unboiled, then flashes as the pressure falls" {
  var ground = Ground(throat_and_chamber(28))
  chamber = under_mouth(28)
  var was_held_down = false, has_flashed = false
  for _ in 0..45 * ticks_per_second {
    speed = ground.tick()[mouth].speed
    cell = ground.waters.cells[chamber]
    is_under_weight = cell.pressure() > 25 * meter_of_water
    if is_under_weight and cell.steam == 0 and cell.temperature() > 125 * degree {
      was_held_down = true
    }

    if was_held_down
        and not is_under_weight
        and cell.steam * expansion > full / 2
        and speed > 30.0 {
      has_flashed = true
    }
  }

  expect was_held_down and has_flashed
}

test "a wide shaft of the same depth carries its heat to the surface, and never erupts" {
  var ground = Ground(wide_shaft())
  expect ground.run(120).speed < 5.0
  expect ground.waters.cells[mouth].temperature() > 50 * degree
}

test "a passage at the corners of the grid holds water" {
  var rock = Rock()
  rock.trace(:throat, [(0, 0), (columns - 1, grid.rows - 1)])
  var ground = Ground(rock)
  _ = ground.run(20)
  expect ground.waters.cells[grid.cell_count - 1].water > full
}

data Stroke { tool: Tool, from: Place, to: Place }
type Strokes = List<Stroke> where it.size <= 6

test "however an erupting geyser is recarved, no water is lost or left in rock" (strokes: Strokes) {
  var ground = Ground(throat_and_chamber(33))
  _ = ground.run(7)
  for stroke in strokes {
    var rock = ground.rock
    (from, to) = (stroke.from, stroke.to)
    rock.trace(stroke.tool, [(from % columns, from / columns), (to % columns, to / columns)])
    ground.reshape(rock)
    _ = ground.run(1)

    in_passages = ground.hollows.sum(hollow => ground.waters.cells[hollow.place].mass())
    expect in_passages + ground.waters.aquifer + ground.waters.air == total_water
  }
}

test "a passage that's filled in goes still, and its water finds its way back to the aquifer" {
  var ground = Ground(throat_and_chamber(33))
  _ = ground.run(7)
  ground.reshape(Rock())
  expect ground.flow.currents.all(current => current.up == 0.0 and current.left == 0.0)
  spilled = ground.waters.air
  _ = ground.run(60)
  expect spilled > full and ground.waters.air < spilled / 10
}

type Across = Int where 14 <= it <= 26
type Down = Int where 24 <= it <= 32
data Bend { column: Across, row: Down, is_wide: Bool }
type Bends = List<Bend> where it.size <= 3

// The weight of the water and the knock of a surge come to a few bar.
test "pressure spreads through sealed plumbing of any shape" (bends: Bends) {
  set_time_limit(120s)
  var rock = hot_bedrock(), at = (mouth, 29)
  rock.trace(:chamber, [at, at])
  for bend in bends {
    rock.trace(if bend.is_wide { :chamber } else { :throat }, [at, (bend.column, bend.row)])
    at = (bend.column, bend.row)
  }

  var ground = Ground(rock)
  for _ in 0..50 * ticks_per_second {
    _ = ground.tick()
    pressures = ground.hollows.map(hollow => Int(ground.waters.cells[hollow.place].pressure()))
    expect (pressures.max() else 0) - (pressures.min() else 0) < 10 * bar
  }
}

fn boiling_ground() -> Ground {
  var ground = Ground(throat_and_chamber(33))
  for _ in 0..10 * ticks_per_second { _ = ground.tick() }
  ground
}

test "ground that's kept goes on just as it would have, even where a passage was filled" {
  var ground = boiling_ground(), rock = ground.rock
  rock.trace(:fill, [(mouth + 3, 33), (mouth + 3, 33)])
  ground.reshape(rock)
  var restored = Ground.from_stand_in(ground.stand_in()) else panic("it can be read")
  ground.reshape(throat_and_chamber(33))
  restored.reshape(throat_and_chamber(33))
  for _ in 0..5 * ticks_per_second {
    expect restored.tick() == ground.tick() and restored.waters.cells == ground.waters.cells
  }
}

type Tampering = water | steam | heat | aquifer | air | into_rock | short_rock

test "kept ground whose water doesn't add up is refused" {
  var kept = boiling_ground().stand_in()
  edit cell = kept.waters.cells.get_or_insert(33 * columns + mouth, Cell {})
  match each(Tampering.all) {
    :water => cell.water += 1
    :steam => (cell.water, cell.steam) = (cell.water - 1, cell.steam + 1)
    :heat => cell.heat += 1
    :aquifer => kept.waters.aquifer -= 1
    :air => kept.waters.air += 1
    :into_rock => {
      cell.water -= 1
      kept.waters.cells[0] = Cell { water: 1, heat: 300_000 }
    }
    :short_rock => _ = kept.rock.pop()
  }

  expect Ground.from_stand_in(kept) is none
}
