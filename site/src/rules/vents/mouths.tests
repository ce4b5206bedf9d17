import ../../helpers/playing {
  carve_geyser, drag, geyser_at, give, key_of, lanes, mouths, names, reloaded, run, run_until, undo,
  world_of,
}
import ../../helpers/samples { calm }
import ../../world { World }
import ../rock { Tool }
import ../scenes { Scene }

// Widening, narrowing and joining.

fn spans(vents: Vents) -> List<(Int, Int, Int)> {
  vents.all.map(vent => (vent.id, Int(vent.first), Int(vent.last)))
}

test "a vent keeps its identity as it's widened, merged and split" {
  var rock = Rock()
  rock.trace(:throat, [(0, 0), (0, 5)])
  rock.trace(:throat, [(4, 0), (5, 0)])
  var vents = Vents(rock)
  expect spans(vents) == [(0, 0, 0), (1, 4, 5)]
  expect vents.all.map(vent => vent.name) == ["New Vent", "Nameless Vent"]

  rock.trace(:throat, [(0, 0), (columns - 1, 0)])
  vents.follow(rock)
  expect spans(vents) == [(0, 0, columns - 1)]

  rock.trace(:fill, [(9, 0), (9, 0)])
  vents.follow(rock)
  expect spans(vents) == [(0, 0, 7), (2, 11, columns - 1)]
}

test "a vent that's widened and then narrowed keeps its record and its name" {
  var vents = lone_vent()
  _ = vents.play([(calm, 30)])
  for (first, last) in [(0, 6), (6, 6)] {
    var rock = Rock()
    rock.trace(:throat, [(first, 0), (last, 0)])
    vents.follow(rock)
    expect spans(vents) == [(0, first, last)]
    expect (vents.all[0].name, vents.all[0].record.age) == ("Sapphire Pool", 150)
  }
}

type Nearby = Int where 14 <= it <= 26
data Cut { from: Nearby, to: Nearby, is_fill: Bool, is_deep: Bool }

test "however the ground around a throat is recarved, its record stays with it" (
  begun_at: Nearby,
  cuts: List<Cut>,
) {
  // The first drag runs along the surface, and then goes down.
  var rock = Rock()
  rock.trace(:throat, [(begun_at, 0), (begun_at, 0)])
  var vents = Vents(rock)
  rock.trace(:throat, [(begun_at, 0), (20, 0), (20, 5)])
  vents.follow(rock)
  _ = vents.play([(calm, 30)])

  for cut in cuts {
    depth = if cut.is_deep { 2 } else { 0 }
    rock.trace(if cut.is_fill { :fill } else { :throat }, [(cut.from, 0), (cut.to, depth)])
    rock.trace(:throat, [(20, 0), (20, 5)])
    vents.follow(rock)
    kept = vents.all.filter(vent => vent.record.age > 0)
    expect kept is [vent] and vent.first <= 20 <= vent.last and vent.name == "Sapphire Pool"
  }
}

test "a geyser keeps its name when its mouth is widened by a drag toward it" {
  side = each(-1, 1)
  var world = world_of(Scene.neighbors.rock())
  run_until(edit world, 70)
  for away in [3, 2, 1] {
    drag(edit world, :throat, (50 + side * away, 0), (50 + side * away, 0))
  }

  expect world.park.vents.all[1].name == "Clockwork Geyser"
}

test "words are lost with their record, and Undo doesn't bring them back" {
  set_time_limit(120s)
  var world = geyser_at(50)
  drag(edit world, :throat, (76, 0), (76, 5))
  puddle = key_of(world, 1)
  give(edit world, 1, "Puddle")
  run(edit world, 35)
  expect names(world) == ["Clockwork Geyser", "Puddle Pool"]
  run(edit world, 15)
  drag(edit world, :throat, (66, 0), (76, 0))
  expect lanes(world) is [lane] and (lane.name, lane.words) == ("Clockwork Geyser", "")

  undo(edit world)
  expect not world.give_words(puddle, "Late")
  expect names(world) == ["Clockwork Geyser", "New Vent"]
}

test "of two vents that are as old, the left one is kept when they're joined" {
  var world = geyser_at(0)
  drag(edit world, :throat, (62, 0), (62, 0))
  give(edit world, 1, "Mabel's")
  run(edit world, 1)
  drag(edit world, :throat, (62, 0), (66, 0))
  expect lanes(world) is [lane] and (lane.name, lane.words) == ("Nameless Vent", "")
}

// Cutting a mouth in two.

// Has water leave one column for so many seconds, at a speed that throws it this high.
fn Vents.gush(edit self, column: Int, meters: F64, seconds: Int) {
  var discharges = List.filled(columns, Discharge {})
  discharges[column] = Discharge { water: 100_000, speed: meters / 0.35 }
  cells = List.filled(columns, Cell {})
  for _ in 0..seconds * ticks_per_second { @watch(discharges, cells) }
}

// Whether the only vent that has a record is the one at this column, with the visitor's words.
fn Vents.has_record_at(self, column: Int) -> Bool {
  @all.filter(vent => vent.record.age > 0) is [vent]
    and vent.first <= column <= vent.last
    and vent.words == "Mine"
}

table Shaft | column: Int {
  left      | 12
  middle    | 25
  right     | 38
}

type Turns = List<Shaft> where it.size <= 6
type Depth = Int where 1 <= it <= 9
type Shafts = List<(Shaft, Depth)> where 1 <= it.size <= 4

// A ditch from 10 to 40, with these shafts carved down from it in turn.
fn wide_vent(shafts: Shafts, edit rock: Rock) -> Vents {
  rock.trace(:throat, [(10, 0), (40, 0)])
  var vents = Vents(rock)
  for (shaft, depth) in shafts {
    rock.trace(:throat, [(shaft.column, 0), (shaft.column, depth)])
    vents.follow(rock)
  }

  _ = vents.give_words(0, "Mine")
  vents
}

fn Vents.wall_off_shafts(edit self, take rock: Rock) {
  for column in [18, 31] { rock.trace(:fill, [(column, 0), (column, 0)]) }
  @follow(rock)
}

test "however a mouth was carved, its record goes to the last of its open parts to erupt" (
  shafts: Shafts,
  eruptions: Turns,
  splashed: Shaft,
  plugged: Shaft?,
) {
  var rock = Rock(), vents = wide_vent(shafts, edit rock)
  for shaft in eruptions { vents.gush(shaft.column, 4.0, 1) }
  vents.gush(splashed.column, 2.0, 3)
  if plugged is some(shaft) { rock.trace(:fill, [(shaft.column, 0), (shaft.column, 0)]) }
  vents.wall_off_shafts(rock)
  if eruptions.last_where(shaft => shaft != plugged) is some(last) {
    expect vents.has_record_at(last.column)
  }
}

test "with no eruption in four minutes, a record goes with the spray, or else the deepest shaft" {
  var rock = Rock(), vents = wide_vent([(:left, 2), (:middle, 9), (:right, 2)], edit rock)
  (rest, meters, column) = each((235, 2.0, 12), (240, 2.0, 38), (240, 0.5, 25))
  vents.gush(12, 4.0, 1)
  vents.gush(12, 0.0, rest)
  vents.gush(38, meters, 1)
  vents.wall_off_shafts(rock)
  expect vents.has_record_at(column)
}

type Slant = Int where -12 <= it <= 12
type WallDepth = Int where 0 <= it <= 2

test "a throat that's yet to erupt keeps its record from a pond, whichever was carved first" (
  is_pond_first: Bool,
  is_pond_left: Bool,
  slant: Slant,
  wall: WallDepth,
) {
  side = if is_pond_left { -1 } else { 1 }
  pond = (Tool.chamber, [(30 + 12 * side, 0), (30, 0), (30, 0)])
  throat = (Tool.throat, [(30, 0), (30, 3), (30 + slant, 12)])
  var rock = Rock(), vents = Vents(rock)
  for (tool, path) in if is_pond_first { [pond, throat] } else { [throat, pond] } {
    rock.trace(tool, path)
    vents.follow(rock)
  }

  _ = vents.give_words(0, "Mine")
  vents.gush(30, 0.0, 1)
  rock.trace(:fill, [(30 + 6 * side, 0), (30 + 6 * side, wall)])
  vents.follow(rock)
  expect vents.has_record_at(30)
}

test "a geyser keeps its name when it's cut off from its ditch" {
  side = each(-1, 1)
  var world = world_of(Scene.neighbors.rock())
  run_until(edit world, 70)
  drag(edit world, :throat, (50, 0), (50 + side * 8, 0))
  drag(edit world, :fill, (50 + side * 3, 0), (50 + side * 3, 0))
  expect world.park.vents.all.first_where(vent => vent.first <= 50 <= vent.last)?.name
    == "Clockwork Geyser"
}

test "where a mouth is cut in two, the words stay over the throat" {
  set_time_limit(120s)
  var world = geyser_at(0)
  give(edit world, 0, "Mabel's")
  run(edit world, 60)
  drag(edit world, :throat, (66, 0), (76, 0))
  run(edit world, 40)
  drag(edit world, :fill, (71, 0), (71, 0))
  expect mouths(world) == [(66, 69, "Mabel's Geyser"), (73, 76, "New Vent")]
}

// Carves the geyser down from whatever is there, and gives it its words after so many seconds.
fn add_mabel(edit world: World, seconds: Int) {
  carve_geyser(edit world)
  run(edit world, seconds)
  give(edit world, 0, "Mabel's")
}

test "a geyser that's walled off from an older pond keeps its words and its trace" {
  set_time_limit(120s)
  var world = World(:untouched)
  drag(edit world, :chamber, (56, 0), (67, 0))
  add_mabel(edit world, 150)
  trace = copy lanes(world)[0].water_trace
  world = reloaded(world)
  drag(edit world, :fill, (61, 0), (61, 2))
  expect mouths(world) == [(54, 59, "New Vent"), (63, 69, "Mabel's Geyser")]
  expect lanes(world)[1].water_trace == trace
  run(edit world, 60)
  expect names(world) == ["Shiver Pool", "Mabel's Geyser"]
}

test "a geyser that's walled off from a pond on its right keeps its words" {
  set_time_limit(120s)
  var world = World(:untouched)
  drag(edit world, :chamber, (65, 0), (76, 0))
  add_mabel(edit world, 150)
  drag(edit world, :fill, (71, 0), (71, 2))
  expect mouths(world) == [(63, 69, "Mabel's Geyser"), (73, 78, "New Vent")]
}

test "a geyser that's walled off from a ditch to an older pond keeps its words" {
  set_time_limit(120s)
  var world = World(:untouched)
  drag(edit world, :chamber, (54, 0), (54, 0))
  drag(edit world, :throat, (54, 0), (66, 0))
  add_mabel(edit world, 100)
  drag(edit world, :fill, (61, 0), (61, 0))
  expect mouths(world) == [(52, 59, "New Vent"), (63, 66, "Mabel's Geyser")]
}

test "of two geysers in one mouth, the last to erupt keeps the words, even if it's the shallower" {
  set_time_limit(120s)
  (seconds, left, right) =
    each((90, "New Vent", "Mabel's Geyser"), (105, "Mabel's Geyser", "New Vent"))
  var world = World(:untouched)
  carve_geyser(edit world, column: 50, depth: 26)
  carve_geyser(edit world, column: 80)
  drag(edit world, :throat, (50, 0), (80, 0))
  give(edit world, 0, "Mabel's")
  run(edit world, seconds)
  drag(edit world, :fill, (65, 0), (65, 0))
  expect mouths(world) == [(50, 63, left), (67, 80, right)]
}

test "a level ditch that's cut in two keeps its words on the left" {
  var world = World(:untouched)
  drag(edit world, :throat, (60, 0), (72, 0))
  give(edit world, 0, "Ditch")
  run(edit world, 60)
  drag(edit world, :fill, (66, 0), (66, 0))
  expect mouths(world) == [(60, 64, "Ditch Pool"), (68, 72, "New Vent")]
}
