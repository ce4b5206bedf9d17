// Each part is a jet's height, and the number of samples that it lasts.
fn eruptions_in(parts: [(Int, Int)]) -> List<(Int, Int, Int)> {
  var record = Record()
  for (height, count) in parts {
    for _ in 0..count {
      record.add(Sample { activity: :steaming, height, celsius: 120 })
    }
  }

  record.eruptions.map(eruption => (eruption.start, eruption.end, eruption.height))
}

test eruptions_in {
  [(0, 50), (29, 50)]                  => []
  [(0, 3), (30, 1), (0, 50)]           => [(3, 3, 30)]
  [(40, 2), (90, 1), (29, 9), (50, 1)] => [(0, 12, 90)]
  [(40, 2), (90, 1), (0, 10), (50, 1)] => [(0, 2, 90), (13, 13, 50)]
  [(40, 901), (0, 50)]                 => [(0, 900, 40)]
  [(40, 902), (0, 9)]                  => [(0, 901, 40)]
  [(40, 902), (0, 10)]                 => []
}
