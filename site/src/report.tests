import ./rules/ground { ticks_per_second }
import ./rules/samples { mouth, throat_and_chamber }

expect trace([]) == "M600 110H600V110"
expect trace([0, 40, 40, 500]) == "M596 110H597V70H599V0H600V110"
expect trace([30, 30], is_filled: false) == "M598 110H598V80H600"

test "the gauge reads rock, an empty chamber and nothing in the sky" {
  ground = Ground(throat_and_chamber(28))
  expect reading(ground, Spot { column: 100, row: 10 })?.headline == "Stone, 40 °C"
  expect reading(ground, Spot { column: 5, row: 35 })?.headline == "Hot rock, 400 °C"
  expect reading(ground, Spot { column: mouth, row: 28 })?.detail == "1.0 bar, boils at 100 °C"
  expect reading(ground, Spot { column: mouth, row: -1 }) is none
}

test "ten meters of water add a bar, and twenty degrees to the boiling point" {
  var ground = Ground(throat_and_chamber(10))
  for _ in 0..60 * ticks_per_second { _ = ground.tick() }
  expect reading(ground, Spot { column: mouth, row: 10 })?.detail == "2.1 bar, boils at 121 °C"
}
