import ./helpers/playing { carve_geyser, drag, geyser_at, run_until, undo }
import ./helpers/rocks { mouth, throat_and_chamber }
import ./rules/flow { Discharge }
import ./rules/rock { Rock }
import ./rules/timing { ticks_per_second }
import ./rules/vents { Vents }
import ./world { World }

expect trace([]) == "M600 110H600V110"
expect trace([0, 40, 40, 500]) == "M596 110H597V70H599V0H600V110"
expect trace([30, 30], is_filled: false) == "M598 110H598V80H600"

test "the gauge reads rock, an empty chamber and nothing in the sky" {
  ground = Ground(throat_and_chamber(28))
  expect reading(ground, Spot { column: 100, row: 10 })?.headline == "Stone, 40 °C"
  expect reading(ground, Spot { column: 5, row: 35 })?.headline == "Hot rock, 400 °C"
  expect reading(ground, Spot { column: mouth, row: 28 })?.detail == "1.0 bar, boils at 100 °C"
  expect reading(ground, Spot { column: mouth, row: -1 }) is none
}

test "ten meters of water add a bar, and twenty degrees to the boiling point" {
  var ground = Ground(throat_and_chamber(10))
  for _ in 0..60 * ticks_per_second { _ = ground.tick() }
  expect reading(ground, Spot { column: mouth, row: 10 })?.detail == "2.1 bar, boils at 121 °C"
}

// Two vents, of which the left has a second of water and a second of steam, and the right has a
// wisp.
fn two_lanes() -> List<Lane> {
  var rock = Rock()
  for (first, last) in [(10, 12), (40, 40)] { rock.trace(:throat, [(first, 0), (last, 0)]) }
  var vents = Vents(rock), cells = List.filled(grid.columns, Cell {})
  cells[11] = Cell { heat: 80 * 30_000 }
  for left in [
    Discharge { water: full, speed: 40.0 },
    Discharge { steam: 9000, speed: 20.0 },
    Discharge {},
  ] {
    var discharges = List.filled(grid.columns, Discharge {})
    (discharges[12], discharges[40]) = (left, Discharge { steam: 260 })
    for _ in 0..ticks_per_second { vents.watch(discharges, cells) }
  }

  lanes(vents.all)
}

test "each lane traces its own vent's water, steam and heat, with the newest at the right" {
  expect two_lanes().map(lane => (lane.water_trace, lane.steam_trace, lane.heat_trace)) == [
    ("M585 110H585V40H590V110H600V110", "M585 110H590V75H595V110H600V110", "M585 110H585V50H600"),
    ("M585 110H600V110", "M585 110H585V100H600V110", "M585 110H600"),
  ]
}

expect two_lanes().map(lane => (lane.right, lane.room)) == [(13, 27), (41, 91)]

test "only a vent that was there before, and is now of another known kind, is announced" {
  before = two_lanes()
  pool = Lane { ..before[1], kind: :pool, name: "Shiver Pool" }
  expect discovery(before, [before[0], pool])
    == "Vent 2 is a quiet pool. The rangers call it Shiver Pool."
  expect discovery([pool], [Lane { ..pool, name: "Emerald Pool" }]) is none
  expect discovery([pool], before) is none
  expect discovery(before[..1], [before[0], pool]) is none
}

test "the gauge reads what's in a passage, and not the rock behind it" {
  var ground = Ground(throat_and_chamber(10))
  chamber = Spot { column: mouth, row: 10 }
  expect reading(ground, chamber)?.headline == "Air, 10 °C"
  for _ in 0..60 * ticks_per_second { _ = ground.tick() }
  celsius = ground.waters.cells[10 * grid.columns + mouth].temperature() / degree
  expect reading(ground, chamber)?.headline == "Water, {celsius} °C"
}

test contents_of {
  Cell { water: 500_001, steam: 9000 } => "Water"
  Cell { water: 500_000, steam: 834 }  => "Steam"
  Cell { water: 500_000, steam: 833 }  => "Air"
}

// The different captions that the only vent has from one time to another, in order.
fn captions(edit world: World, from: Int, to: Int) -> List<Text> {
  var seen = List<Text>()
  for second in from..=to {
    run_until(edit world, second)
    caption = lanes(world.park.vents.all)[0].caption
    if seen.last() != caption { seen.push(caption) }
  }

  seen
}

fn all_begin(texts: [Text], start: Str) -> Bool { texts.all(text => text.starts_with(start)) }

fn quench(edit world: World, at: Int) {
  run_until(edit world, at)
  drag(edit world, :gravel, (60, 28), (72, 28))
}

// A geyser that was quenched at 200 seconds, and has just been let go.
fn revived_at(seconds: Int) -> World {
  var world = geyser_at(0)
  quench(edit world, 200)
  run_until(edit world, seconds)
  undo(edit world)
  world
}

test "a geyser that's quenched for ten minutes begins again with a first jet" {
  set_time_limit(120s)
  var world = revived_at(800)
  expect captions(edit world, 820, 820) == ["Being watched"]
  expect captions(edit world, 835, 835) == ["Geyser, 21 m, seen once"]
  expect captions(edit world, 860, 860) == ["Geyser, 21 m, every 28 s"]
  quench(edit world, 860)
  expect all_begin(captions(edit world, 920, 1200), "Quiet pool")
}

test "a geyser remembers a rest of under four minutes, and is waited for four minutes at most" {
  set_time_limit(120s)
  var world = revived_at(400)
  expect all_begin(captions(edit world, 420, 460), "Geyser")
  quench(edit world, 460)
  expect all_begin(captions(edit world, 460, 685), "Geyser")
  expect all_begin(captions(edit world, 700, 900), "Quiet pool")
}

test "a steam vent that's switched off says that it has stopped, until it's a pool" {
  set_time_limit(120s)
  var world = World(:untouched)
  carve_geyser(edit world, depth: 12)
  drag(edit world, :heat, (63, 15), (69, 15))
  expect captions(edit world, 290, 290) is [caption]
    and caption.starts_with("Steam vent, ")
    and caption.ends_with(" °C")
  run_until(edit world, 300)
  undo(edit world)
  expect captions(edit world, 330, 420) == ["Steam vent, stopped"]
  expect all_begin(captions(edit world, 430, 430), "Quiet pool")
}
