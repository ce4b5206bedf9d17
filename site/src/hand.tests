fn spot(column: Int, row: Int) -> Spot { Spot { column, row } }

test "a drag carves only while it's pressed, and is undone as one stroke" {
  var hand = Hand(), park = Park(Rock())
  hand.move(spot(30, 30), edit park)
  hand.press(spot(5, -3), edit park)
  hand.move(spot(5, 4), edit park)
  hand.move(spot(5, 9), edit park)
  hand.lift()
  hand.move(spot(5, 20), edit park)
  expect (park.ground.hollows.size, park.vents.all.size) == (10, 1)

  hand.undo(edit park)
  expect park.ground.hollows.is_empty() and park.vents.all.is_empty() and not hand.can_undo()
}

test "a stroke in the sky leaves nothing to undo" {
  var hand = Hand(), park = Park(Rock())
  hand.press(spot(5, -3), edit park)
  hand.move(spot(50, -1), edit park)
  expect not hand.can_undo()
}

expect spot_at(shading.vec2(3.9, -0.1)) == spot(3, -1)
