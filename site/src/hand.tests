import ./helpers/playing { carve_geyser, drag, run_until, tick, undo }
import ./rules/grid { Place, cell_count }
import ./rules/rock { Block, Rock }
import ./rules/scenes { Scene }
import ./world { World }

fn spot(column: Int, row: Int) -> Spot { Spot { column, row } }

test "a drag carves only while it's pressed, and is undone as one stroke" {
  var hand = Hand(), park = Park(Rock())
  hand.move(spot(30, 30), edit park)
  hand.press(spot(5, -3), edit park)
  hand.move(spot(5, 4), edit park)
  hand.move(spot(5, 9), edit park)
  hand.lift()
  hand.move(spot(5, 20), edit park)
  expect (park.ground.hollows.size, park.vents.all.size) == (10, 1)

  hand.undo(edit park)
  expect park.ground.hollows.is_empty() and park.vents.all.is_empty() and not hand.can_undo()
}

test "a stroke in the sky leaves nothing to undo" {
  var hand = Hand(), park = Park(Rock())
  hand.press(spot(5, -3), edit park)
  hand.move(spot(50, -1), edit park)
  expect not hand.can_undo()
}

expect spot_at(shading.vec2(3.9, -0.1)) == spot(3, -1)

test "undoing a far throat leaves a geyser that cracked its own way up" {
  set_time_limit(120s)
  var world = World(:untouched)
  drag(edit world, :chamber, (40, 28), (46, 28))
  run_until(edit world, 20)
  drag(edit world, :throat, (100, 0), (100, 5))
  run_until(edit world, 300)
  was = copy world.park
  expect was.vents.all.map(vent => (vent.first, vent.last)) == [(47, 48), (100, 100)]

  undo(edit world)
  expect world.park.vents.all is [geyser]
    and geyser.name == "Clockwork Geyser"
    and geyser.record.samples == was.vents.all[0].record.samples
  var rock = was.ground.rock
  rock.trace(:fill, [(100, 0), (100, 5)])
  expect world.park.ground.rock == rock
  expect world.park.terraces == was.terraces
    and was.terraces.stacks.any(stack => not stack.is_empty())

  undo(edit world)
  expect world.park.ground.rock == Scene.untouched.rock() and world.park.vents.all.is_empty()
}

test "undoing a plug leaves the crack that went around it, and both vents' records" {
  set_time_limit(120s)
  var world = World(:untouched)
  carve_geyser(edit world)
  run_until(edit world, 200)
  drag(edit world, :fill, (66, 10), (66, 10))
  run_until(edit world, 400)
  was = copy world.park
  expect was.vents.all.map(vent => vent.first) == [62, 66]

  undo(edit world)
  expect world.park.vents.all.map(vent => (vent.id, vent.record.age))
    == was.vents.all.map(vent => (vent.id, vent.record.age))
  var rock = was.ground.rock
  rock.trace(:throat, [(66, 9), (66, 11)])
  expect world.park.ground.rock == rock
}

test "a running crack runs on, just as it would have, when a far stroke is undone" {
  var world = World(:untouched)
  drag(edit world, :chamber, (40, 28), (46, 28))
  drag(edit world, :throat, (100, 10), (100, 15))
  while not world.park.ground.hollows.any(hollow => grid.row_of(hollow.place) == 20) {
    tick(edit world)
  }

  undo(edit world)
  for _ in 0..2 * 20 { tick(edit world) }
  expect world.park.vents.all.map(vent => (vent.first, vent.last)) == [(47, 48)]
}

fn differences(before: Rock, after: Rock) -> List<Place> {
  List.filled_by(cell_count, k => Place(k)).filter(k => before.blocks[k] != after.blocks[k])
}

// What the cells that a stroke changed were before it, and the cells that have cracked since.
data Watched { before: Map<Place, Block>, cracked: Set<Place> = Set() }

// Undoes a stroke. Unless that closes a cell just under one that has cracked, where a crack may
// have begun, it has to take back that stroke and no more.
fn check_undo(edit world: World, stroke: Watched, cracked: Set<Place>) {
  was = copy world.park.ground.rock
  undo(edit world)
  rock = world.park.ground.rock
  changed = differences(was, rock)
  expect changed.all(place => stroke.before.has(place) or cracked.has(place))
  expect stroke.before.all((place, block) => rock.blocks[place].material == block.material)

  closed = changed.filter(place => stroke.before.has(place) and not rock.is_open(place))
  if closed.any(place => grid.above(place) is some(roof) and cracked.has(roof)) { return }
  expect changed.all(place => stroke.before.has(place))
  for place, block in stroke.before {
    if block.is_open or stroke.cracked.has(place) { expect rock.is_open(place) }
  }
}

type NearCrack = Int where 44 <= it <= 54
type OverChamber = Int where 0 <= it <= 27
type FewTicks = Int where 0 <= it <= 30
type Step = drag(Tool, NearCrack, NearCrack, OverChamber) | wait(FewTicks) | undo
type Steps = List<Step> where it.size <= 12

test "whatever is done around a running crack, each Undo takes back just its stroke" (
  steps: Steps,
) {
  set_time_limit(120s)
  var world = World(:untouched), strokes = List<Watched>(), cracked = Set<Place>()
  drag(edit world, :chamber, (50, 29), (52, 29))
  chamber = copy world.park.ground.rock
  while world.park.ground.rock == chamber { tick(edit world) }
  cracked.extend(differences(chamber, world.park.ground.rock))

  for step in steps + List.filled(steps.size, Step.undo) {
    was = copy world.park.ground.rock
    match step {
      :drag(tool, from, to, row) => {
        drag(edit world, tool, (from, row), (to, row))
        changed = differences(was, world.park.ground.rock)
        if changed.is_empty() { continue }
        strokes.push(Watched { before: Map.of(changed, place => (place, was.blocks[place])) })
      }
      :wait(ticks) => {
        for _ in 0..ticks { tick(edit world) }
        opened = differences(was, world.park.ground.rock)
        cracked.extend(opened)
        for edit stroke in strokes { stroke.cracked.extend(opened) }
      }
      :undo => if strokes.pop() is some(stroke) { check_undo(edit world, stroke, cracked) }
    }
  }

  undo(edit world)
  expect differences(Scene.untouched.rock(), world.park.ground.rock) == []
}
