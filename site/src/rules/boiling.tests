test "boiling points are close to those of a steam table" {
  for (bars, celsius) in [(0, 100), (1, 120), (3, 144), (5, 159), (9, 180), (15, 201), (40, 252)] {
    expect (boiling_point(bars * bar) - celsius * degree).abs() <= 1200
  }
}

test "the straight lines meet the table at their ends, and sag by under four degrees between" {
  for (bars, celsius) in [(2, 134), (4, 152), (8, 175), (16, 204)] {
    expect (boiling_point(bars * bar) - celsius * degree).abs() <= 600
  }

  for (half_bars, celsius) in [(1, 112), (12, 165), (24, 192), (56, 232)] {
    expect 0 <= celsius * degree - boiling_point(half_bars * bar / 2) < 4 * degree
  }
}
