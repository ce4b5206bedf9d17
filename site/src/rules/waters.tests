test "water goes from the aquifer, through the cells and the air, and back" {
  var waters = Waters()
  waters.seep(200, 5000)
  waters.move(200, 88, 3000, 0)
  expect (waters.cells[200].water, waters.cells[88].water) == (2000, 3000)

  expect waters.release(88, 9999, 0) == Cell { water: 3000, heat: 30_000 }
  waters.soak_in(1000)
  expect (waters.air, waters.aquifer) == (2000, total_water - 4000)
}

test "a cell can't give away more heat than it has" {
  var waters = Waters()
  waters.conduct(0, 1, 1_000_000_000)
  waters.warm(2, -1_000_000_000)
  expect waters.cells[..3].map(cell => cell.heat) == [0, 2 * empty.heat, 0]
}
