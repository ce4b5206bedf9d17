import ./helpers/playing {
  drag, geyser_at, give, lanes, names, packed, reloaded, run, undo, unpacked,
}
import ./rules/cell { Cell }
import ./rules/grid
import ./rules/ground { KeptGround }
import ./rules/rock { Spot, Tool }
import ./rules/scenes { Scene }
import ./world { World }

// This doesn't go by what's kept, so it would notice something that was left out.
fn expect_alike(left: World, right: World) {
  (one, other) = (left.park.ground, right.park.ground)
  expect one.rock == other.rock and one.waters.cells == other.waters.cells
  expect (one.waters.air, one.waters.aquifer) == (other.waters.air, other.waters.aquifer)
  expect one.flow.currents == other.flow.currents and left.park.terraces == right.park.terraces
  expect lanes(left) == lanes(right) and left.hand.strokes == right.hand.strokes
  expect left.hand.has_carved == right.hand.has_carved
}

test "a geyser that's kept at 190 seconds has its next jets when it would have" {
  set_time_limit(120s)
  var world = geyser_at(190), restored = reloaded(world)
  expect_alike(restored, world)
  expect lanes(restored) is [lane]
    and (lane.name, lane.caption) == ("Clockwork Geyser", "Geyser, 21 m, every 28 s")

  run(edit world, 70)
  run(edit restored, 70)
  expect_alike(restored, world)

  // Sample 0 is taken at 0.2 seconds, and these are rounded to the nearest second.
  starts = restored.park.vents.all[0].record.eruptions.map(jet => (jet.start + 3) / 5)
  expect starts[starts.size - 3..] == [201, 230, 258]

  expect restored.hand.has_carved
  undo(edit restored)
  expect restored.park.ground.hollows.size == 29
  undo(edit restored)
  expect restored.park.ground.rock == Scene.untouched.rock() and not restored.hand.can_undo()
  expect reloaded(restored).hand.has_carved
}

// The geyser at 45 seconds, with the words "Mabel's", as it was kept in January 2027. Keeping it
// afresh would only compare this program with itself.
const mabels_geyser: [u8] = embed "old_parks/mabels_geyser.park"

test "a park that an earlier program kept goes on to the gram as one that was never put away" {
  set_time_limit(120s)
  var world = geyser_at(0)
  give(edit world, 0, "Mabel's")
  var restored = unpacked(mabels_geyser)
  expect names(restored) == ["Mabel's Geyser"]
  expect restored.hand.strokes.size == 2

  run(edit world, 260)
  run(edit restored, 260 - 45)
  expect_alike(restored, world)
  expect packed(restored) == packed(world)

  // Sample 0 is taken at 0.2 seconds.
  starts = restored.park.vents.all[0].record.eruptions.map(jet => F64(jet.start + 1) / 5.0)
  expect starts[starts.size - 3..] == [201.0, 229.6, 258.2]
}

// The geyser at 45 seconds, as it was kept before a vent could be given words.
const before_words: [u8] = embed "old_parks/before_words.park"

test "a park that was put away before vents had words still opens, and goes on as it would have" {
  set_time_limit(120s)
  var world = geyser_at(45)
  var restored = unpacked(before_words)
  expect names(restored) == ["Surprise Geyser"]
  run(edit world, 20)
  run(edit restored, 20)

  // Its first 45 seconds were run by an older program, so its water isn't the same to the gram.
  expect restored.park.ground.rock == world.park.ground.rock
  expect restored.hand.strokes == world.hand.strokes and restored.hand.has_carved
  expect restored.park.vents.all[0].record.eruptions == world.park.vents.all[0].record.eruptions
  expect lanes(restored).map(lane => (lane.name, lane.caption))
    == lanes(world).map(lane => (lane.name, lane.caption))
}

// A throat that sprays nearly two meters, as it was kept when that could be called a dry hole.
const thirsty_hole: [u8] = embed "old_parks/thirsty_hole.park"

test "a pouring vent that was put away as a dry hole still opens, and is soon a spouter" {
  set_time_limit(120s)
  var world = unpacked(thirsty_hole)
  expect names(world) == ["Thirsty Hole"]
  for _ in 0..240 {
    run(edit world, 1)
    expect names(world) == ["Tireless Spouter"]
  }

  expect lanes(reloaded(world))[0].caption == "Perpetual spouter, 1 m"
}

test "a crack that's kept partway up runs on, and closes with its chamber" {
  set_time_limit(120s)
  var world = World(:untouched)
  drag(edit world, :chamber, (40, 28), (46, 28))
  chamber = world.park.ground.hollows.size
  run(edit world, 46)
  expect world.park.ground.hollows.size > chamber and lanes(world).is_empty()

  world = reloaded(world)
  run(edit world, 2)
  expect world.park.vents.all.map(vent => (vent.first, vent.last)) == [(47, 48)]
  run(edit world, 32)
  expect lanes(world)[0].name == "Clockwork Geyser"

  world = reloaded(world)
  undo(edit world)
  expect world.park.ground.rock == Scene.untouched.rock() and lanes(world).is_empty()
}

test "a scene that's kept in its time-lapse goes on with it" {
  var world = World(:twins)
  run(edit world, 1)
  var restored = reloaded(world)
  run(edit world, 1)
  run(edit restored, 1)
  expect_alike(restored, world)
  expect not restored.hand.has_carved
}

type NearCrack = Int where 44 <= it <= 54
type OverChamber = Int where 0 <= it <= 27
type Frames = Int where 1 <= it <= 60
type Step = drag(Tool, NearCrack, NearCrack, OverChamber) | wait(Frames) | undo
type Steps = List<Step> where it.size <= 8

fn take_step(edit world: World, step: Step) {
  match step {
    :drag(tool, from, to, row) => drag(edit world, tool, (from, row), (to, row))
    :wait(frames) => for _ in 0..frames { world.advance(0.021, :normal) }
    :undo => undo(edit world)
  }
}

test "whatever is done around a running crack, a park that's kept at each step is no different" (
  steps: Steps,
) {
  set_time_limit(120s)
  var world = World(:untouched)
  drag(edit world, :chamber, (50, 29), (52, 29))
  chamber = world.park.ground.hollows.size
  while world.park.ground.hollows.size == chamber { run(edit world, 1) }

  var restored = copy world
  for step in steps + List.filled(steps.size, Step.undo) {
    restored = reloaded(restored)
    take_step(edit world, step)
    take_step(edit restored, step)
    expect_alike(restored, world)
  }
}

test "a kept park that's cut short or changed can't be read" {
  text = packed(geyser_at(2))
  expect Snapshot.unpack(text) is not none
  for damaged in ["", "\{}", text[..text.size - 1], text.replace("A", "B")] {
    expect Snapshot.unpack(damaged) is none
  }
}

data Forged is Bytes { ground: KeptGround }

// A geyser with a gram more in its chamber, which is otherwise written just as a true park is.
// The first three bytes of a `Forged` only name its field.
pub fn with_extra_gram(world: World) -> Text {
  var ground = world.park.ground.stand_in()
  true_ground = bytes.encode(Forged { ground })[3..]
  ground.waters.cells.get_or_insert(28 * grid.columns + 66, Cell {}).water += 1
  packing.pack(
    bytes.encode(world.snapshot(:normal)).replace(true_ground, bytes.encode(Forged { ground })[3..])
  )
}

expect Snapshot.unpack(with_extra_gram(geyser_at(5))) is none

test "a cave with 66 named vents, and fifty strokes that each changed every cell, takes under a megabyte" {
  set_time_limit(5m)
  var world = World(:untouched)
  for column in 0..grid.columns by 2 { drag(edit world, :throat, (column, 0), (column, 3)) }
  for row in 5..grid.rows by 4 { drag(edit world, :chamber, (0, row), (131, row)) }
  for k in 0..50 {
    world.perform(:pick_up(if k % 2 == 0 { :gravel } else { :heat }))
    world.perform(:press(Spot { column: 0, row: 0 }))
    for row in 0..=grid.rows by 3 {
      for column in [0, 131, 0] { world.perform(:move(Spot { column, row })) }
    }

    world.perform(:lift)
  }

  for k in 0..66 { expect give(edit world, k, "🇮🇸".repeat(24)) }
  run(edit world, 30)
  expect packed(world).size < 1_000_000
  expect_alike(reloaded(world), world)
}

test "a park with any byte changed under a true checksum is refused, or runs with all its water" {
  set_time_limit(5m)
  written = bytes.encode(geyser_at(45).snapshot(:normal))
  for at in 0..written.size by 7 {
    var changed = copy written
    changed[at] ^= u8(1) << (at % 8)
    var world = World.resume(Snapshot.unpack(packing.pack(changed)) else continue)
    world.advance(0.2, :normal)
    undo(edit world)
    waters = world.park.ground.waters
    expect waters.cells.sum(cell => cell.mass()) + waters.air + waters.aquifer == 100_000_000_000
  }
}
