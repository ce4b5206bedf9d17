import ../helpers/playing { drag, run_until, world_with_ditch }

test "visitors keep their distance from a jet at the end of a ditch, on its dry side" {
  set_time_limit(120s)
  var world = world_with_ditch([66])
  run_until(edit world, 138)
  expect world.onlookers.visitors.all(visitor => 12 < 66.5 - visitor.feet.x < 23)
}

// The widest mouth is drawn three meters up the picture, counting the wander of its shore.
test "with water on both sides, everyone stands a meter behind it" {
  set_time_limit(120s)
  var world = world_with_ditch([66])
  drag(edit world, :throat, (0, 0), (131, 0))
  for seconds in 0..20 {
    run_until(edit world, seconds)
    bison = List.filled_by(bison_count, seed => bison_at(F32(seconds), seed))
    figures = world.onlookers.clear_of(world.park.vents.all) + bison
    expect figures.all(figure => figure.feet.y < -3.99)
  }
}
