test "boiling points are close to those of a steam table" {
  for (bars, celsius) in [(0, 100), (1, 120), (3, 144), (5, 159), (9, 180), (15, 201), (40, 252)] {
    expect (boiling_point(bars * bar) - celsius * degree).abs() <= 1200
  }
}
