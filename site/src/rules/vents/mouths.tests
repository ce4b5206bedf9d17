import ../../helpers/playing {
  carve_geyser, drag, geyser_at, give, key_of, lanes, mouths, names, reloaded, run, run_until, undo,
  world_of,
}
import ../../world { World }
import ../scenes { Scene }

test "a geyser keeps its name when its mouth is widened by a drag toward it" {
  side = each(-1, 1)
  var world = world_of(Scene.neighbors.rock())
  run_until(edit world, 70)
  for away in [3, 2, 1] {
    drag(edit world, :throat, (50 + side * away, 0), (50 + side * away, 0))
  }

  expect world.park.vents.all[1].name == "Clockwork Geyser"
}

test "words are lost with their record, and Undo doesn't bring them back" {
  set_time_limit(120s)
  var world = geyser_at(50)
  drag(edit world, :throat, (76, 0), (76, 5))
  puddle = key_of(world, 1)
  give(edit world, 1, "Puddle")
  run(edit world, 35)
  expect names(world) == ["Clockwork Geyser", "Puddle Pool"]
  run(edit world, 15)
  drag(edit world, :throat, (66, 0), (76, 0))
  expect lanes(world) is [lane] and (lane.name, lane.words) == ("Clockwork Geyser", "")

  undo(edit world)
  expect not world.grant(:give_words(puddle, "Late"))
  expect names(world) == ["Clockwork Geyser", "New Vent"]
}

test "of two vents that are as old, the left one is kept when they're joined" {
  var world = geyser_at(0)
  drag(edit world, :throat, (62, 0), (62, 0))
  give(edit world, 1, "Mabel's")
  run(edit world, 1)
  drag(edit world, :throat, (62, 0), (66, 0))
  expect lanes(world) is [lane] and (lane.name, lane.words) == ("Nameless Vent", "")
}

test "a geyser keeps its name when it's cut off from its ditch" {
  side = each(-1, 1)
  var world = world_of(Scene.neighbors.rock())
  run_until(edit world, 70)
  drag(edit world, :throat, (50, 0), (50 + side * 8, 0))
  drag(edit world, :fill, (50 + side * 3, 0), (50 + side * 3, 0))
  expect world.park.vents.all.first_where(vent => vent.first <= 50 <= vent.last)?.name
    == "Clockwork Geyser"
}

test "where a mouth is cut in two, the words stay over the throat" {
  set_time_limit(120s)
  var world = geyser_at(0)
  give(edit world, 0, "Mabel's")
  run(edit world, 60)
  drag(edit world, :throat, (66, 0), (76, 0))
  run(edit world, 40)
  drag(edit world, :fill, (71, 0), (71, 0))
  expect mouths(world) == [(66, 69, "Mabel's Geyser"), (73, 76, "New Vent")]
}

// Carves the geyser down from whatever is there, and gives it its words after so many seconds.
fn add_mabel(edit world: World, seconds: Int) {
  carve_geyser(edit world)
  run(edit world, seconds)
  give(edit world, 0, "Mabel's")
}

test "a geyser that's walled off from an older pond keeps its words and its trace" {
  set_time_limit(120s)
  var world = World(:untouched)
  drag(edit world, :chamber, (56, 0), (67, 0))
  add_mabel(edit world, 150)
  trace = copy lanes(world)[0].water_trace
  world = reloaded(world)
  drag(edit world, :fill, (61, 0), (61, 2))
  expect mouths(world) == [(54, 59, "New Vent"), (63, 69, "Mabel's Geyser")]
  expect lanes(world)[1].water_trace == trace
  run(edit world, 60)
  expect names(world) == ["Shiver Pool", "Mabel's Geyser"]
}

test "a geyser that's walled off from a pond on its right keeps its words" {
  set_time_limit(120s)
  var world = World(:untouched)
  drag(edit world, :chamber, (65, 0), (76, 0))
  add_mabel(edit world, 150)
  drag(edit world, :fill, (71, 0), (71, 2))
  expect mouths(world) == [(63, 69, "Mabel's Geyser"), (73, 78, "New Vent")]
}

test "a geyser that's walled off from a ditch to an older pond keeps its words" {
  set_time_limit(120s)
  var world = World(:untouched)
  drag(edit world, :chamber, (54, 0), (54, 0))
  drag(edit world, :throat, (54, 0), (66, 0))
  add_mabel(edit world, 100)
  drag(edit world, :fill, (61, 0), (61, 0))
  expect mouths(world) == [(52, 59, "New Vent"), (63, 66, "Mabel's Geyser")]
}

test "of two geysers in one mouth, the last to erupt keeps the words, even if it's the shallower" {
  set_time_limit(120s)
  (seconds, left, right) =
    each((90, "New Vent", "Mabel's Geyser"), (105, "Mabel's Geyser", "New Vent"))
  var world = World(:untouched)
  carve_geyser(edit world, column: 50, depth: 26)
  carve_geyser(edit world, column: 80)
  drag(edit world, :throat, (50, 0), (80, 0))
  give(edit world, 0, "Mabel's")
  run(edit world, seconds)
  drag(edit world, :fill, (65, 0), (65, 0))
  expect mouths(world) == [(50, 63, left), (67, 80, right)]
}

test "a level ditch that's cut in two keeps its words on the left" {
  var world = World(:untouched)
  drag(edit world, :throat, (60, 0), (72, 0))
  give(edit world, 0, "Ditch")
  run(edit world, 60)
  drag(edit world, :fill, (66, 0), (66, 0))
  expect mouths(world) == [(60, 64, "Ditch Pool"), (68, 72, "New Vent")]
}
