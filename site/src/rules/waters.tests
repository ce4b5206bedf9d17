fn waters_in_a_cave() -> Waters {
  var rock = Rock()
  for row in 0..2 { rock.trace(:throat, [(0, row), (grid.columns - 1, row)]) }
  Waters(rock)
}

test "water goes from the aquifer, through the cells and the air, and back" {
  var waters = waters_in_a_cave()
  waters.seep(200, 5000)
  waters.move(200, 88, 3000, 0)
  expect (waters.cells[200].water, waters.cells[88].water) == (2000, 3000)

  expect waters.release(88, 9999, 0) == Cell { water: 3000, heat: 30_000 }
  waters.soak_in(1000)
  expect (waters.air, waters.aquifer) == (2000, total_water - 4000)
}

test "a cell can't give away more heat than it has" {
  var waters = waters_in_a_cave()
  waters.conduct(0, 1, 1_000_000_000)
  waters.warm(2, -1_000_000_000)
  expect waters.cells[..3].map(cell => cell.heat) == [0, 2 * empty.heat, 0]
}

test "filling a passage squeezes its water into the air, and leaves the others alone" {
  var waters = waters_in_a_cave(), rock = Rock()
  for place in [200, 210] { waters.seep(place, 5000) }
  rock.trace(:throat, [(200 - grid.columns, 0), (200 - grid.columns, 1)])
  waters.reshape(rock)
  expect (waters.cells[200].water, waters.cells[210].water, waters.air) == (5000, 0, 5000)
}
