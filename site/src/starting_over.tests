import ./helpers/playing { undo }
import ./rules/rock { Spot, Tool }
import ./rules/scenes { Scene }

type Nearby = Int where -2 <= it <= 3
type Deed = pick_up(Tool) | dab(Nearby, Nearby) | undo | open(Scene)

test "a scene opens at once just until the visitor has changed the rock" (deeds: List<Deed>) {
  set_time_limit(120s)
  var world = World(:untouched), has_changed = false
  for deed in deeds + [Deed.open(:twins)] {
    (rock, could_undo) = (copy world.park.ground.rock, world.hand.can_undo())
    match deed {
      :pick_up(tool) => world.perform(:pick_up(tool))
      :dab(column, row) => {
        world.perform(:press(Spot { column, row }))
        world.perform(:withdraw)
        if world.park.ground.rock != rock { has_changed = true }
      }
      :undo => undo(edit world)
      :open(scene) => {
        expect stake_in(world, false) == if has_changed { :here } else { none }
        expect stake_in(world, true) == :here_or_elsewhere
        if has_changed { continue }
        world.open(:scene(scene))
        expect world.park.ground.rock == scene.rock()
        expect world.hand.can_undo() == could_undo
      }
    }
  }
}

test "carving that's too old to undo isn't discarded either" {
  var world = World(:untouched)
  for column in 0..51 { world.perform(:press(Spot { column: 2 * column, row: 9 })) }
  for _ in 0..51 { undo(edit world) }
  expect world.park.ground.hollows.size == 1 and not world.hand.can_undo()
  expect stake_in(world, false) == :here
}
