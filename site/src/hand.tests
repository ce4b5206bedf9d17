import ./rules/grid
import ./rules/scenes { Scene }
import ./visiting { Visit }

fn spot(column: Int, row: Int) -> Spot { Spot { column, row } }

test "a drag carves only while it's pressed, and is undone as one stroke" {
  var hand = Hand(), park = Park(Rock())
  hand.move(spot(30, 30), edit park)
  hand.press(spot(5, -3), edit park)
  hand.move(spot(5, 4), edit park)
  hand.move(spot(5, 9), edit park)
  hand.lift()
  hand.move(spot(5, 20), edit park)
  expect (park.ground.hollows.size, park.vents.all.size) == (10, 1)

  hand.undo(edit park)
  expect park.ground.hollows.is_empty() and park.vents.all.is_empty() and not hand.can_undo()
}

test "a stroke in the sky leaves nothing to undo" {
  var hand = Hand(), park = Park(Rock())
  hand.press(spot(5, -3), edit park)
  hand.move(spot(50, -1), edit park)
  expect not hand.can_undo()
}

expect spot_at(shading.vec2(3.9, -0.1)) == spot(3, -1)

test "undoing a far throat leaves a geyser that cracked its own way up" {
  set_time_limit(120s)
  var visit = Visit()
  visit.drag(:chamber, (40, 28), (46, 28))
  visit.run_until(20)
  visit.drag(:throat, (100, 0), (100, 5))
  visit.run_until(300)
  was = copy visit.park
  expect was.vents.all.map(vent => (vent.first, vent.last)) == [(47, 48), (100, 100)]

  visit.undo()
  expect visit.park.vents.all is [geyser]
    and geyser.name == "Clockwork Geyser"
    and geyser.record.samples == was.vents.all[0].record.samples
  var rock = was.ground.rock
  rock.trace(:fill, [(100, 0), (100, 5)])
  expect visit.park.ground.rock == rock
  expect visit.park.terraces == was.terraces
    and was.terraces.stacks.any(stack => not stack.is_empty())

  visit.undo()
  expect visit.park.ground.rock == Scene.untouched.rock() and visit.park.vents.all.is_empty()
}

test "undoing a plug leaves the crack that went around it, and both vents' records" {
  set_time_limit(120s)
  var visit = Visit()
  visit.carve_geyser()
  visit.run_until(200)
  visit.drag(:fill, (66, 10), (66, 10))
  visit.run_until(400)
  was = copy visit.park
  expect was.vents.all.map(vent => vent.first) == [62, 66]

  visit.undo()
  expect visit.park.vents.all.map(vent => (vent.id, vent.record.age))
    == was.vents.all.map(vent => (vent.id, vent.record.age))
  var rock = was.ground.rock
  rock.trace(:throat, [(66, 9), (66, 11)])
  expect visit.park.ground.rock == rock
}

test "a running crack runs on, just as it would have, when a far stroke is undone" {
  var visit = Visit()
  visit.drag(:chamber, (40, 28), (46, 28))
  visit.drag(:throat, (100, 10), (100, 15))
  while not visit.park.ground.hollows.any(hollow => grid.row_of(hollow.place) == 20) {
    visit.tick()
  }

  visit.undo()
  for _ in 0..2 * 20 { visit.tick() }
  expect visit.park.vents.all.map(vent => (vent.first, vent.last)) == [(47, 48)]
}
