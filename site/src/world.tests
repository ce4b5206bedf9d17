// Opens a vent, lets a second go by at this many frames a second, and returns its samples.
fn samples_in_a_second(pace: Pace, frames: Int) -> Int {
  var world = World(:untouched)
  world.grant(:press(Spot { column: 9, row: 0 }))
  for _ in 0..frames { world.advance(1.01 / F64(frames), pace) }
  world.park.vents.all[0].record.age
}

test samples_in_a_second {
  :normal, 60  => 5
  :normal, 144 => 5
  :fast, 60    => 20
  :paused, 60  => 0
}

test "pausing stops the opening time-lapse too" {
  var world = World(:neighbors)
  for _ in 0..9 { world.advance(0.1, :paused) }
  expect world.park.vents.all[0].record.age == 0
}

test "opening a scene keeps the tool, and forgets the strokes" {
  var world = World(:untouched)
  for request in [Request.pick_up(:heat), :press(Spot { column: 9, row: 9 }), :open(:twins)] {
    world.grant(request)
  }

  expect world.park.vents.all.size == 2 and world.hand.tool == :heat and not world.hand.can_undo()
}
