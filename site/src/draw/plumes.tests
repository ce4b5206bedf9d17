import ../helpers/playing { run_until, world_with_ditch }
import ../rules/cell { Cell, lining }
import ../rules/grid { columns }
import ../rules/rock { Rock }
import ../rules/vents { Vents }

// How high the rising spray and steam reach over these columns, in meters. Wisps drift more slowly.
fn jet_over(plumes: Plumes, first: F32, last: F32) -> F32 {
  drops = plumes.drops.filter(drop => drop.velocity.y < 0).map(drop => drop.at)
  puffs = plumes.puffs.filter(puff => puff.velocity.y < -3).map(puff => puff.at)
  (drops + puffs).filter(at => first <= at.x < last + 1).map(at => -at.y).max() else 0
}

test "a geyser's jet stands over its throat, and not over the ditch beside it" {
  set_time_limit(120s)
  var world = world_with_ditch([66])
  run_until(edit world, 138)
  expect jet_over(world.plumes, 75, 96) < 1
  expect jet_over(world.plumes, 66, 67) > 10
}

test "two throats in one mouth are one vent with two jets" {
  set_time_limit(120s)
  var world = world_with_ditch([66, 96]), left: F32 = 0, right: F32 = 0
  for second in 100..160 {
    run_until(edit world, second)
    expect jet_over(world.plumes, 75, 87) < 1
    left = max(left, jet_over(world.plumes, 66, 67))
    right = max(right, jet_over(world.plumes, 95, 96))
  }

  expect world.park.vents.all.size == 1 and left > 10 and right > 10
}

type InMouth = Int where 50 <= it <= 70
type Speed = Int where 10 <= it <= 60
data Jet { speed: Speed, is_steam: Bool }

// Whether something that has only just left the ground came from this column.
fn is_from(at: Vec2, column: Int) -> Bool { (at.x - F32(column) - 0.5).abs() < 0.6 }

fn Drop.peak(self) -> F32 { @velocity.y * @velocity.y / (2 * gravity) }

test "wherever jets are in a cold mouth, each is drawn there at its own height, and nothing else is" (
  jets: Map<InMouth, Jet>,
) {
  var rock = Rock(), plumes = Plumes()
  rock.trace(:throat, [(50, 0), (70, 0)])
  var vents = Vents(rock), discharges = List.filled(columns, Discharge {})
  var cells = List.filled(columns, Cell { heat: 10 * lining })
  for column, jet in jets {
    steam = if jet.is_steam { 20_000 } else { 0 }
    discharges[column] = Discharge { water: 200_000, steam, speed: F64(jet.speed) }
    cells[column] = Cell { heat: 100 * lining }
  }

  for _ in 0..6 { vents.watch(discharges, cells) }
  for frame in 0..60 {
    plumes.feed(vents.all[0], Terraces(), F32(frame) / 60, 1.0 / 60)
  }

  // A jet surges up to a tenth past its height.
  for drop in plumes.drops {
    expect jets.any(
      (column, jet) => is_from(drop.at, column) and drop.peak() < 0.39 * F32(jet.speed)
    )
  }

  for puff in plumes.puffs {
    is_wisp = puff.velocity == Vec2.zero()
    expect jets.any((column, jet) => is_from(puff.at, column) and (is_wisp or jet.is_steam))
  }

  for column, jet in jets {
    expect plumes.drops.any(drop => is_from(drop.at, column) and drop.peak() > 0.2 * F32(jet.speed))
    expect not jet.is_steam
      or plumes.puffs.any(puff => is_from(puff.at, column) and puff.velocity.y < 0)
  }
}
