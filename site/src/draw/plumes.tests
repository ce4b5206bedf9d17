import ../rules/rock { Spot, Tool }
import ../world { Request, World }

fn drag(edit world: World, tool: Tool, from: (Int, Int), to: (Int, Int)) {
  (start, end) = (Spot { column: from.0, row: from.1 }, Spot { column: to.0, row: to.1 })
  for request in [Request.pick_up(tool), :press(start), :move(end), :lift] { world.grant(request) }
}

// Geysers at these columns, which share a ditch from column 66 to 96.
pub fn world_with_ditch(geysers: [Int]) -> World {
  var world = World(:untouched)
  for column in geysers {
    drag(edit world, :throat, (column, 0), (column, 28))
    drag(edit world, :chamber, (column - 3, 28), (column + 3, 28))
  }

  drag(edit world, :throat, (66, 0), (96, 0))
  world
}

pub fn run_until(edit world: World, seconds: F64) {
  while world.seconds < seconds { world.advance(0.1, :normal) }
}

// How high the rising spray and steam reach over these columns, in meters. Wisps drift more slowly.
fn jet_over(plumes: Plumes, first: F32, last: F32) -> F32 {
  drops = plumes.drops.filter(drop => drop.velocity.y < 0).map(drop => drop.at)
  puffs = plumes.puffs.filter(puff => puff.velocity.y < -3).map(puff => puff.at)
  (drops + puffs).filter(at => first <= at.x < last + 1).map(at => -at.y).max() else 0
}

test "a geyser's jet stands over its throat, and not over the ditch beside it" {
  set_time_limit(120s)
  var world = world_with_ditch([66])
  run_until(edit world, 138.0)
  expect jet_over(world.plumes, 75, 96) < 1
  expect jet_over(world.plumes, 66, 67) > 10
}

test "two throats in one mouth are one vent with two jets" {
  set_time_limit(120s)
  var world = world_with_ditch([66, 96]), left: F32 = 0, right: F32 = 0
  for second in 100..160 {
    run_until(edit world, F64(second))
    expect jet_over(world.plumes, 75, 87) < 1
    left = max(left, jet_over(world.plumes, 66, 67))
    right = max(right, jet_over(world.plumes, 95, 96))
  }

  expect world.park.vents.all.size == 1 and left > 10 and right > 10
}
