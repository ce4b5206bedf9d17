import ./rules/link
import ./snapshot { drag, geyser_at, run }

// Opens a vent, lets a second go by at this many frames a second, and returns its samples.
fn samples_in_a_second(pace: Pace, frames: Int) -> Int {
  var world = World(:untouched)
  world.grant(:press(Spot { column: 9, row: 0 }))
  for _ in 0..frames { world.advance(1.01 / F64(frames), pace) }
  world.park.vents.all[0].record.age
}

test samples_in_a_second {
  :normal, 60  => 5
  :normal, 144 => 5
  :fast, 60    => 20
  :paused, 60  => 0
}

test "pausing stops the opening time-lapse too" {
  var world = World(:neighbors)
  for _ in 0..9 { world.advance(0.1, :paused) }
  expect world.park.vents.all[0].record.age == 0
}

test "discarding the carving for a scene keeps the tool, and forgets the strokes" {
  var world = World(:untouched)
  for request in [
    Request.pick_up(:heat),
    :press(Spot { column: 9, row: 9 }),
    :discard_for(:scene(:twins)),
  ] {
    world.grant(request)
  }

  expect world.park.vents.all.size == 2 and world.hand.tool == :heat and not world.hand.can_undo()
  expect not world.must_ask(:open(:scene(:giant)))
}

type Nearby = Int where -2 <= it <= 3
type Deed = pick_up(Tool) | dab(Nearby, Nearby) | undo | open(Scene)

test "a scene opens at once just until the visitor has changed the rock" (deeds: List<Deed>) {
  set_time_limit(120s)
  var world = World(:untouched), has_changed = false
  for deed in deeds + [Deed.open(:twins)] {
    (rock, could_undo) = (copy world.park.ground.rock, world.hand.can_undo())
    match deed {
      :pick_up(tool) => world.grant(:pick_up(tool))
      :dab(column, row) => {
        world.grant(:press(Spot { column, row }))
        world.grant(:withdraw)
        if world.park.ground.rock != rock { has_changed = true }
      }
      :undo => world.grant(:undo)
      :open(scene) => {
        world.grant(:open(:scene(scene)))
        expect world.park.ground.rock == if has_changed { rock } else { scene.rock() }
        expect world.hand.can_undo() == could_undo
      }
    }
  }
}

test "carving that's too old to undo isn't discarded either" {
  var world = World(:untouched)
  for column in 0..51 { world.grant(:press(Spot { column: 2 * column, row: 9 })) }
  for _ in 0..51 { world.grant(:undo) }
  world.grant(:open(:scene(:twins)))
  expect world.park.ground.hollows.size == 1 and not world.hand.can_undo()
}

test "a link's rock opens dry, with no time-lapse, and its vent earns its names afresh" {
  set_time_limit(120s)
  var shared = geyser_at(10), world = World(:neighbors)
  fragment = link.fragment_of(shared.park.ground.rock)
  run(edit shared, 180)
  expect link.fragment_of(shared.park.ground.rock) == fragment

  world.grant(:open(:link(link.rock_in(fragment) else panic("it isn't damaged"))))
  expect world.park.ground.waters.cells.all(cell => cell.mass() == 0)
  expect world.park.terraces.stacks.all(stack => stack.is_empty())
  expect not world.hand.can_undo() and not world.must_ask(:open(:scene(:twins)))
  for (seconds, name) in [
    (40, "New Vent"), (2, "Surprise Geyser"), (15, "Surprise Geyser"), (2, "Clockwork Geyser"),
  ] {
    run(edit world, seconds)
    expect world.park.vents.all.map(vent => vent.name) == [name]
  }
}

test "a link has the cracks too" {
  var world = World(:untouched)
  drag(edit world, :chamber, (40, 28), (46, 28))
  run(edit world, 80)
  rock = link.rock_in(link.fragment_of(world.park.ground.rock)) else panic("it isn't damaged")
  world.grant(:discard_for(:link(rock)))
  expect world.park.vents.all.map(vent => (vent.first, vent.last, vent.name))
    == [(47, 48, "New Vent")]
}
