import ./rock { Spot, Tool }

// What's found along row 20, after one dab in column 50.
fn row_after(tool: Tool) -> List<Surroundings> {
  var rock = Rock()
  center = Spot { column: 50, row: 20 }
  rock.stroke(tool, center, center)
  survey(rock)[20 * grid.columns..21 * grid.columns]
}

test "heat fades evenly on both sides of hot rock, which is dry" {
  row = row_after(:heat)
  expect row[50] == Surroundings { celsius: 400, wetness: 12 }
  expect row[40] == row[60] and row[55].celsius > row[60].celsius > row[70].celsius
  expect row[90] == Surroundings { celsius: 70, wetness: 100 }
}

test "gravel is cold and wet" {
  row = row_after(:gravel)
  expect row[50] == Surroundings { celsius: 10, wetness: 400 }
  expect row[60] == Surroundings { celsius: 70, wetness: 100 }
}
