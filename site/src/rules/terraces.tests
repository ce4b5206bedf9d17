import ./cell { Cell }
import ./flow { Discharge }
import ./vents { Vents }

const boiling_splash = Splash {
  center: 41.0,
  reach: 10.0,
  grams: 100_000,
  celsius: 100,
  is_steamy: false,
}

fn after_splashes(count: Int, splash: Splash) -> Terraces {
  rock = Rock()
  var terraces = Terraces()
  for _ in 0..count { terraces.deposit([splash], rock) }
  terraces
}

test "minerals lie in bands, from the hottest at the vent to the coolest at the edge" {
  minerals = after_splashes(1, boiling_splash).stacks.map(stack => stack.first()?.mineral)
  expect minerals[20..26] == [:silica, :silica, :ochre, :iron, :copper, none]
  expect minerals[15..21].reversed() == minerals[20..26]
}

test "cold water leaves nothing" {
  expect after_splashes(9, Splash { ..boiling_splash, celsius: 30 }) == Terraces()
}

test "steam leaves sulfur" {
  terraces = after_splashes(1, Splash { ..boiling_splash, is_steamy: true })
  expect terraces.stacks[20][0].mineral == :sulfur
}

test "a mound is highest at the vent, and stops growing at six ledges" {
  expect after_splashes(300, boiling_splash).stacks[20..26].map(stack => stack.size)
    == [4, 3, 3, 2, 1, 0]
  expect after_splashes(20_000, boiling_splash).stacks[20].size == 6
}

test "carving a pool removes the ledges over it, and none grow there again" {
  var rock = Rock()
  rock.trace(:throat, [(40, 0), (42, 0)])
  var terraces = after_splashes(300, boiling_splash)
  terraces.undermine(rock)
  terraces.deposit([boiling_splash], rock)
  expect terraces.stacks[19..22].map(stack => stack.size) == [3, 0, 3]
}

test "a mound at the end of the basin steps down to it" {
  terraces = after_splashes(2000, Splash { ..boiling_splash, center: 0.5 })
  expect terraces.stacks[..3].map(stack => stack.size) == [1, 2, 3]
}

// The first mineral at each site, once a boiling vent from column 40 to 45 has thrown this.
fn minerals_from(discharge: Discharge) -> List<Mineral?> {
  var rock = Rock(), terraces = Terraces()
  rock.trace(:throat, [(40, 0), (45, 0)])
  var vents = Vents(rock)
  for _ in 0..6 {
    vents.watch([discharge; columns], [Cell { heat: 100 * cell.lining }; columns])
  }

  terraces.catch_spray(vents.all[0], rock)
  terraces.stacks.map(stack => stack.first()?.mineral)
}

test "a wide vent's jet lands evenly on both sides, and a faster one lands further out" {
  (speed, sites) = each((10.0, 4), (40.0, 8))
  minerals = minerals_from(Discharge { water: 50_000, speed })
  expect minerals[..20].reversed() == minerals[23..43]
  expect minerals.count(mineral => mineral is not none) == 2 * sites
}

test "a vent that's steaming leaves sulfur, and one that's throwing water doesn't" {
  expect minerals_from(Discharge { water: 20_000, steam: 9000, speed: 40.0 })[23] == :sulfur
  expect minerals_from(Discharge { water: 20_000, speed: 40.0 })[23] == :silica
}

type Meters = Int where 0 <= it <= 30

test "a boiling jet is recorded as boiling and builds terraces, wherever it is in a mouth" (
  to_left: Meters,
  to_right: Meters,
  is_steam: Bool,
) {
  var rock = Rock(), terraces = Terraces()
  rock.trace(:throat, [(60 - to_left, 0), (60 + to_right, 0)])
  var vents = Vents(rock), discharges = List.filled(columns, Discharge {})
  discharges[60] = Discharge {
    water: 200_000,
    steam: if is_steam { 90_000 } else { 0 },
    speed: 40.0,
  }

  // The rest of the mouth is cold, and the rock on each side is hotter than the jet.
  cells = List.filled_by(columns, column => {
    celsius = if column == 60 { 100 } else if rock.is_open(column) { 10 } else { 300 }
    Cell { heat: celsius * cell.lining }
  })

  for _ in 0..6 { vents.watch(discharges, cells) }
  terraces.catch_spray(vents.all[0], rock)
  expect vents.all[0].latest().celsius == 100
  expect terraces.stacks.any(stack => not stack.is_empty())
}

test "wherever a jet is in a cold mouth, its terraces thin out evenly on both sides of it" (
  to_left: Meters,
  to_right: Meters,
  is_ditch_spilling: Bool,
) {
  var rock = Rock(), terraces = Terraces()
  rock.trace(:throat, [(60 - to_left, 0), (60 + to_right, 0)])
  spill = Discharge { water: if is_ditch_spilling { 90_000 } else { 0 }, speed: 2.0 }
  var vents = Vents(rock), discharges = List.filled(columns, spill)
  var cells = List.filled(columns, Cell { heat: 10 * cell.lining })
  discharges[60] = Discharge { water: 200_000, speed: 40.0 }
  cells[60] = Cell { heat: 100 * cell.lining }
  for _ in 0..6 { vents.watch(discharges, cells) }
  terraces.catch_spray(vents.all[0], rock)

  grams = List
    .filled_by(site_count, site => site)
    .filter(site => has_footing(site, rock))
    .sorted_by(site => (4 * site + 2 - 121).abs())
    .map(site => terraces.stacks[site].sum(ledge => ledge.grams))
  expect grams[0] > 0 and grams == grams.sorted().reversed()
}
