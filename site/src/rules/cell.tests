fn cell_at(celsius: Int, water: Size, steam: Size = 0) -> Cell {
  Cell { water, steam, heat: celsius * (water + steam + lining) }
}

fn steam_after_a_step(take cell: Cell) -> Int {
  cell.change_phase()
  cell.steam
}

expect Cell {}.pressure() == 0
expect Cell { water: full }.pressure() == meter_of_water / 2
expect Cell { water: full + 20_000 }.pressure() == meter_of_water / 2 + bar
expect Cell { steam: 17_000 }.pressure() == 101_960
expect Cell { water: 520_000, steam: 8000 }.pressure() == 2600 + 96_000
expect cell_at(85, full).temperature() == 85 * degree

test "water at 125 degrees boils near the surface, and stays liquid under three bars" {
  expect steam_after_a_step(cell_at(125, full)) > 0
  expect steam_after_a_step(cell_at(125, full + 3 * give)) == 0
}

test "water that's exactly at its boiling point doesn't boil" {
  expect steam_after_a_step(cell_at(100, 100)) == 0
}

test "steam that condenses in cold water gives back 540 calories a gram" {
  var cell = cell_at(20, full / 2, steam: 1000)
  before = cell.heat
  for _ in 0..10 { cell.change_phase() }
  expect cell == Cell { water: full / 2 + 1000, steam: 0, heat: before + 540_000 }
}

test "drawing water off leaves the temperature as it was" {
  var cell = cell_at(60, full)
  expect cell.draw_off(1000, 5) == Cell { water: 1000, steam: 0, heat: 60_000 }
  expect cell.temperature() == 60 * degree
}
