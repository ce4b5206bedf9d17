// The throat is at 97 degrees, and holds `standing` grams.
fn sampled(grams: Int, steam_grams: Int, speed: F64, standing: Size) -> (Activity, Int) {
  throat = Cell { water: standing, heat: 97 * (standing + 30_000) }
  sample = sample_of(Discharge { water: grams, steam: steam_grams, speed }, [throat])
  if sample.celsius != 97 { panic("the sample isn't as hot as the throat") }
  (sample.activity, sample.height)
}

test sampled {
  0, 0, 0.0, 250_000     => (:dry, 0)
  0, 0, 0.0, 250_001     => (:brimming, 0)
  1, 0, 0.1, 0           => (:brimming, 1)
  200_000, 0, 40.0, 0    => (:brimming, 1)
  200_001, 0, 40.0, 0    => (:spouting, 140)
  900_000, 0, 8.5, full  => (:brimming, 29)
  900_000, 0, 8.6, full  => (:spouting, 30)
  0, 1500, 40.0, 0       => (:dry, 0)
  0, 1501, 40.0, 0       => (:steaming, 0)
  0, 1667, 40.0, 0       => (:steaming, 140)
  9999, 2000, 40.0, full => (:steaming, 140)
  10_000, 2000, 40.0, 0  => (:spouting, 140)
}

test "a wide vent's sample adds up all its columns and all six ticks, and none of its neighbor's" {
  var rock = Rock()
  for (first, last) in [(10, 12), (14, 14)] { rock.trace(:throat, [(first, 0), (last, 0)]) }
  var vents = Vents(rock), cells = List.filled(columns, Cell {})
  cells[11] = Cell { water: full, heat: 80 * (full + 30_000) }

  // Together these are only just a jet, and one column is the fastest in one tick.
  (fast_column, fast_tick) = (each(10..13), each(0, 5))
  for tick in 0..12 {
    var discharges = List.filled(columns, Discharge {})
    if tick < 6 {
      for column in 10..13 {
        discharges[column] = Discharge { water: 11_200, speed: 10.0 }
      }
    }

    if tick == fast_tick { discharges[fast_column].speed = 20.0 }
    discharges[14] = Discharge { steam: 1000, speed: 40.0 }
    vents.watch(discharges, cells)
  }

  expect vents.all[0].record.samples == [
    Sample { activity: :spouting, height: 70, celsius: 80 },
    Sample { activity: :brimming, celsius: 80 },
  ]
  expect vents.all[1].record.samples == [Sample { activity: :steaming, height: 140 }; 2]
}
