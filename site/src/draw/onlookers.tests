import ./plumes { run_until, world_with_ditch }

test "visitors keep their distance from a jet at the end of a ditch" {
  set_time_limit(120s)
  var world = world_with_ditch([66])
  run_until(edit world, 138.0)
  expect world.onlookers.visitors.all(visitor => 12 < visitor.feet.x - 66.5 < 23)
}
