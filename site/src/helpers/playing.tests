// Carves, names and waits as a visitor would, but with no page. A spot is a column and a row.
import ../report { Lane }
import ../rules/characters { Kind }
import ../rules/rock { Rock, Spot, Tool }
import ../rules/timing { ticks_per_second }
import ../snapshot { Snapshot }
import ../world { Gesture, VentKey, World }
import ./rocks { geyser_strokes }

// This has no time-lapse, even if the rock is a scene's.
pub fn world_of(rock: Rock) -> World {
  var world = World(:untouched)
  world.open(:link(rock))
  world
}

pub fn geyser_at(seconds: Int) -> World {
  var world = World(:untouched)
  carve_geyser(edit world)
  run(edit world, seconds)
  world
}

// Geysers at these columns, which share a ditch from column 66 to 96.
pub fn world_with_ditch(geysers: [Int]) -> World {
  var world = World(:untouched)
  for column in geysers { carve_geyser(edit world, column: column) }
  drag(edit world, :throat, (66, 0), (96, 0))
  world
}

pub fn drag(edit world: World, tool: Tool, from: (Int, Int), to: (Int, Int)) {
  (start, end) = (Spot { column: from.0, row: from.1 }, Spot { column: to.0, row: to.1 })
  for gesture in [Gesture.pick_up(tool), :press(start), :move(end), :lift] {
    world.perform(gesture)
  }
}

pub fn carve_geyser(edit world: World, column: Int = 66, depth: Int = 28) {
  for (tool, from, to) in geyser_strokes(column: column, depth: depth) {
    drag(edit world, tool, from, to)
  }
}

pub fn undo(edit world: World) { world.perform(:undo) }

// `k` counts the vents from the left.
pub fn key_of(world: World, k: Int) -> VentKey {
  VentKey { parks_opened: world.parks_opened, id: world.park.vents.all[k].id }
}

pub fn give(edit world: World, k: Int, words: Str) -> ignorable Bool {
  world.give_words(key_of(world, k), words)
}

pub fn tick(edit world: World) { world.advance(1.0 / F64(ticks_per_second), :normal) }

// At ten frames a second, so a scene's time-lapse goes by as it does in a page test.
pub fn run(edit world: World, seconds: Int) {
  for _ in 0..seconds * 10 { world.advance(0.1, :normal) }
}

// The seconds count from when this world was opened or reloaded.
pub fn run_until(edit world: World, seconds: Int) {
  run(edit world, seconds - world.seconds.round().to_int_clamped())
}

// Runs on for so many seconds, and returns each vent's kind.
pub fn kinds_after(edit world: World, seconds: Int) -> List<Kind> {
  run(edit world, seconds)
  world.park.vents.all.map(vent => vent.character.kind)
}

pub fn kinds_made_by(rock: Rock) -> List<Kind> {
  var world = world_of(rock)
  kinds_after(edit world, 100)
}

pub fn packed(world: World) -> Text { world.snapshot(:normal).pack() }

pub fn unpacked(text: [u8]) -> World {
  World.resume(Snapshot.unpack(text) else panic("a kept park can be read"))
}

pub fn reloaded(world: World) -> World { unpacked(packed(world)) }

pub fn lanes(world: World) -> List<Lane> { report.lanes(world.park.vents.all) }

pub fn names(world: World) -> List<Text> { lanes(world).map(lane => lane.name) }

// Each vent's first column, last column and name.
pub fn mouths(world: World) -> List<(Int, Int, Text)> {
  world.park.vents.all.map(vent => (Int(vent.first), Int(vent.last), vent.name))
}
