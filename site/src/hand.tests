import ./rules/grid { Place, cell_count }
import ./rules/rock { Block, Rock }
import ./rules/scenes { Scene }
import ./visiting { Visit }

fn spot(column: Int, row: Int) -> Spot { Spot { column, row } }

test "a drag carves only while it's pressed, and is undone as one stroke" {
  var hand = Hand(), park = Park(Rock())
  hand.move(spot(30, 30), edit park)
  hand.press(spot(5, -3), edit park)
  hand.move(spot(5, 4), edit park)
  hand.move(spot(5, 9), edit park)
  hand.lift()
  hand.move(spot(5, 20), edit park)
  expect (park.ground.hollows.size, park.vents.all.size) == (10, 1)

  hand.undo(edit park)
  expect park.ground.hollows.is_empty() and park.vents.all.is_empty() and not hand.can_undo()
}

test "a stroke in the sky leaves nothing to undo" {
  var hand = Hand(), park = Park(Rock())
  hand.press(spot(5, -3), edit park)
  hand.move(spot(50, -1), edit park)
  expect not hand.can_undo()
}

expect spot_at(shading.vec2(3.9, -0.1)) == spot(3, -1)

test "undoing a far throat leaves a geyser that cracked its own way up" {
  set_time_limit(120s)
  var visit = Visit()
  visit.drag(:chamber, (40, 28), (46, 28))
  visit.run_until(20)
  visit.drag(:throat, (100, 0), (100, 5))
  visit.run_until(300)
  was = copy visit.park
  expect was.vents.all.map(vent => (vent.first, vent.last)) == [(47, 48), (100, 100)]

  visit.undo()
  expect visit.park.vents.all is [geyser]
    and geyser.name == "Clockwork Geyser"
    and geyser.record.samples == was.vents.all[0].record.samples
  var rock = was.ground.rock
  rock.trace(:fill, [(100, 0), (100, 5)])
  expect visit.park.ground.rock == rock
  expect visit.park.terraces == was.terraces
    and was.terraces.stacks.any(stack => not stack.is_empty())

  visit.undo()
  expect visit.park.ground.rock == Scene.untouched.rock() and visit.park.vents.all.is_empty()
}

test "undoing a plug leaves the crack that went around it, and both vents' records" {
  set_time_limit(120s)
  var visit = Visit()
  visit.carve_geyser()
  visit.run_until(200)
  visit.drag(:fill, (66, 10), (66, 10))
  visit.run_until(400)
  was = copy visit.park
  expect was.vents.all.map(vent => vent.first) == [62, 66]

  visit.undo()
  expect visit.park.vents.all.map(vent => (vent.id, vent.record.age))
    == was.vents.all.map(vent => (vent.id, vent.record.age))
  var rock = was.ground.rock
  rock.trace(:throat, [(66, 9), (66, 11)])
  expect visit.park.ground.rock == rock
}

test "a running crack runs on, just as it would have, when a far stroke is undone" {
  var visit = Visit()
  visit.drag(:chamber, (40, 28), (46, 28))
  visit.drag(:throat, (100, 10), (100, 15))
  while not visit.park.ground.hollows.any(hollow => grid.row_of(hollow.place) == 20) {
    visit.tick()
  }

  visit.undo()
  for _ in 0..2 * 20 { visit.tick() }
  expect visit.park.vents.all.map(vent => (vent.first, vent.last)) == [(47, 48)]
}

fn differences(before: Rock, after: Rock) -> List<Place> {
  List.filled_by(cell_count, k => Place(k)).filter(k => before.blocks[k] != after.blocks[k])
}

// What the cells that a stroke changed were before it, and the cells that have cracked since.
data Watched { before: Map<Place, Block>, cracked: Set<Place> = Set() }

// Undoes a stroke. Unless that closes a cell just under one that has cracked, where a crack may
// have begun, it has to take back that stroke and no more.
fn check_undo(edit visit: Visit, stroke: Watched, cracked: Set<Place>) {
  was = copy visit.park.ground.rock
  visit.undo()
  rock = visit.park.ground.rock
  changed = differences(was, rock)
  expect changed.all(place => stroke.before.has(place) or cracked.has(place))
  expect stroke.before.all((place, block) => rock.blocks[place].material == block.material)

  closed = changed.filter(place => stroke.before.has(place) and not rock.is_open(place))
  if closed.any(place => grid.above(place) is some(roof) and cracked.has(roof)) { return }
  expect changed.all(place => stroke.before.has(place))
  for place, block in stroke.before {
    if block.is_open or stroke.cracked.has(place) { expect rock.is_open(place) }
  }
}

type NearCrack = Int where 44 <= it <= 54
type OverChamber = Int where 0 <= it <= 27
type FewTicks = Int where 0 <= it <= 30
type Step = drag(Tool, NearCrack, NearCrack, OverChamber) | wait(FewTicks) | undo
type Steps = List<Step> where it.size <= 12

test "whatever is done around a running crack, each Undo takes back just its stroke" (
  steps: Steps,
) {
  set_time_limit(120s)
  var visit = Visit(), strokes = List<Watched>(), cracked = Set<Place>()
  visit.drag(:chamber, (50, 29), (52, 29))
  chamber = copy visit.park.ground.rock
  while visit.park.ground.rock == chamber { visit.tick() }
  cracked.extend(differences(chamber, visit.park.ground.rock))

  for step in steps + List.filled(steps.size, Step.undo) {
    was = copy visit.park.ground.rock
    match step {
      :drag(tool, from, to, row) => {
        visit.drag(tool, (from, row), (to, row))
        changed = differences(was, visit.park.ground.rock)
        if changed.is_empty() { continue }
        strokes.push(Watched { before: Map.of(changed, place => (place, was.blocks[place])) })
      }
      :wait(ticks) => {
        for _ in 0..ticks { visit.tick() }
        opened = differences(was, visit.park.ground.rock)
        cracked.extend(opened)
        for edit stroke in strokes { stroke.cracked.extend(opened) }
      }
      :undo => if strokes.pop() is some(stroke) { check_undo(edit visit, stroke, cracked) }
    }
  }

  visit.undo()
  expect differences(Scene.untouched.rock(), visit.park.ground.rock) == []
}
