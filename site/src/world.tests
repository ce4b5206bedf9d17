import ./helpers/playing {
  drag, geyser_at, give, key_of, lanes, mouths, names, reloaded, run, undo,
}
import ./report { Lane }
import ./rules/link

// Opens a vent, lets a second go by at this many frames a second, and returns its samples.
fn samples_in_a_second(pace: Pace, frames: Int) -> Int {
  var world = World(:untouched)
  world.perform(:press(Spot { column: 9, row: 0 }))
  for _ in 0..frames { world.advance(1.01 / F64(frames), pace) }
  world.park.vents.all[0].record.age
}

test samples_in_a_second {
  :normal, 60  => 5
  :normal, 144 => 5
  :fast, 60    => 20
  :paused, 60  => 0
}

test "pausing stops the opening time-lapse too" {
  var world = World(:neighbors)
  for _ in 0..9 { world.advance(0.1, :paused) }
  expect world.park.vents.all[0].record.age == 0
}

test "discarding the carving for a scene keeps the tool, and forgets the strokes" {
  var world = World(:untouched)
  world.perform(:pick_up(:heat))
  world.perform(:press(Spot { column: 9, row: 9 }))
  world.open(:scene(:twins))
  expect world.park.vents.all.size == 2 and world.hand.tool == :heat and not world.hand.can_undo()
  expect not world.hand.has_carved
}

test "a link's rock opens dry, with no time-lapse, and its vent earns its names afresh" {
  set_time_limit(120s)
  var shared = geyser_at(10), world = World(:neighbors)
  fragment = link.fragment_of(shared.park.ground.rock)
  run(edit shared, 180)
  expect link.fragment_of(shared.park.ground.rock) == fragment

  world.open(:link(link.rock_in(fragment) else panic("it isn't damaged")))
  expect world.park.ground.waters.cells.all(cell => cell.mass() == 0)
  expect world.park.terraces.stacks.all(stack => stack.is_empty())
  expect not world.hand.can_undo() and not world.hand.has_carved
  for (seconds, name) in [
    (40, "New Vent"), (2, "Surprise Geyser"), (15, "Surprise Geyser"), (2, "Clockwork Geyser"),
  ] {
    run(edit world, seconds)
    expect world.park.vents.all.map(vent => vent.name) == [name]
  }
}

test "a link has the cracks too" {
  var world = World(:untouched)
  drag(edit world, :chamber, (40, 28), (46, 28))
  run(edit world, 80)
  rock = link.rock_in(link.fragment_of(world.park.ground.rock)) else panic("it isn't damaged")
  world.open(:link(rock))
  expect mouths(world) == [(47, 48, "New Vent")]
}

test "Mabel's Vent is announced as Mabel's Geyser, and erupts as it would with no words" {
  set_time_limit(120s)
  var world = geyser_at(10), unnamed = copy world
  expect give(edit world, 0, "Mabel's") and names(world) == ["Mabel's Vent"]
  run(edit world, 30)
  before = lanes(world)
  run(edit world, 2)
  expect report.discovery(before, lanes(world))
    == "Vent 1 is a geyser. The rangers call it Mabel's Geyser."

  run(edit world, 148)
  expect lanes(world) is [lane]
    and (lane.name, lane.caption) == ("Mabel's Geyser", "Geyser, 21 m, every 28 s")

  run(edit world, 70)
  run(edit unnamed, 250)
  starts = world.park.vents.all[0].record.eruptions.map(jet => (jet.start + 3) / 5)
  expect starts[starts.size - 3..] == [201, 230, 258]
  expect world.park.ground.waters.cells == unnamed.park.ground.waters.cells
  expect world.park.terraces == unnamed.park.terraces
  expect lanes(unnamed) == [Lane { ..lanes(world)[0], name: "Clockwork Geyser", words: "" }]
}

test "a quenched geyser is Mabel's Pool, until it's handed back to the rangers" {
  set_time_limit(120s)
  var world = geyser_at(0)
  give(edit world, 0, "Mabel's")
  run(edit world, 200)
  drag(edit world, :gravel, (60, 28), (72, 28))
  run(edit world, 70)
  expect lanes(world) is [lane] and (lane.name, lane.words) == ("Mabel's Pool", "Mabel's")
  expect give(edit world, 0, "") and names(world) == ["Shiver Pool"]
}

test "words are kept with the park, aren't in its link, and are passed over by Undo" {
  set_time_limit(120s)
  var world = geyser_at(100)
  fragment = link.fragment_of(world.park.ground.rock)
  give(edit world, 0, "Mabel's")
  world = reloaded(world)
  expect link.fragment_of(world.park.ground.rock) == fragment
  undo(edit world)
  expect world.park.ground.hollows.size == 29
  expect lanes(world) is [lane] and (lane.name, lane.words) == ("Mabel's Geyser", "Mabel's")
}

test "a change of words counts as carving, with nothing to undo" {
  set_time_limit(120s)
  var world = World(:neighbors)
  run(edit world, 24)
  expect names(world) == ["Emerald Pool", "Clockwork Geyser", "Roaring Vent"]
  expect not give(edit world, 0, "") and not world.hand.has_carved
  expect give(edit world, 0, "Teacup") and not give(edit world, 0, "Teacup")
  expect names(world) == ["Teacup Pool", "Clockwork Geyser", "Roaring Vent"]
  expect not world.hand.can_undo() and reloaded(world).hand.has_carved
}

test "words that were meant for one park's vent aren't given to the next park's" {
  var world = World(:twins)
  rock = copy world.park.ground.rock
  for opening in [Opening.scene(:twins), :link(rock), :shelved("Same", world.snapshot(:normal))] {
    key = key_of(world, 0)
    expect not world.hand.has_carved
    world.open(opening)
    expect not world.give_words(key, "Stray")
    expect names(world) == ["New Vent", "Nameless Vent"]
  }

  expect give(edit world, 0, "Meant")
}

type Mouth = Int where 62 <= it <= 76
type Wording = blank | mine | rangers
type Turn = dig(Mouth, Mouth) | fill(Mouth) | give(u8, Wording) | wait | undo | reload
type Turns = List<Turn> where it.size <= 12

test "whatever is done, words stay with their vent, and all else is as in a park with none" (
  turns: Turns,
) {
  set_time_limit(120s)
  var plain = geyser_at(0), given = Map<Int, Text>()
  for column in [70, 74] { drag(edit plain, :throat, (column, 0), (column, 2)) }
  var named = copy plain
  for turn in turns {
    if turn is :give(choice, wording) and not lanes(named).is_empty() {
      k = Int(choice) % lanes(named).size
      words = ["", "Mine", "New"][Int(wording)]
      give(edit named, k, words)
      given[lanes(named)[k].id] = words
    }

    take_turn(edit plain, turn)
    take_turn(edit named, turn)
    expect lanes(named).all(lane => lane.words == (given.get(lane.id) else ""))
    expect Set.of(names(named)).size == names(named).size
    expect nameless(named) == nameless(plain) and named.hand.strokes == plain.hand.strokes
    expect named.park.ground.waters.cells == plain.park.ground.waters.cells
  }
}

fn take_turn(edit world: World, turn: Turn) {
  match turn {
    :dig(from, to) => drag(edit world, :throat, (from, 0), (to, 0))
    :fill(column) => drag(edit world, :fill, (column, 0), (column, 0))
    :give(_, _) => {}
    :wait => run(edit world, 1)
    :undo => undo(edit world)
    :reload => world = reloaded(world)
  }
}

fn nameless(world: World) -> List<Lane> {
  lanes(world).map(lane => Lane { ..lane, name: "", words: "" })
}
