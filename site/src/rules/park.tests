import ../helpers/playing {
  carve_geyser, drag, kinds_after, kinds_made_by, names, run_until, tick, undo, world_of,
  world_with_ditch,
}
import ../helpers/rocks { mouth, throat_and_chamber }
import ../world { World }
import ./boiling { bar }
import ./flow
import ./grid
import ./record { samples_per_second }
import ./rock { Tool }
import ./scenes { Scene }
import ./timing { ticks_per_second }

test "a kept park whose vents aren't those of its rock is refused" {
  kept = Park(Scene.twins.rock()).stand_in()
  expect Park.from_stand_in(kept) is not none
  expect Park.from_stand_in(KeptPark { ..kept, vents: Vents(Scene.giant.rock()) }) is none
}

test "the first scene is a pool, a geyser and a steam vent, and stays so" {
  set_time_limit(120s)
  var world = world_of(Scene.neighbors.rock())
  expect kinds_after(edit world, Scene.neighbors.head_start) == [:pool, :geyser, :steam_vent]
  run_until(edit world, 65)
  for _ in 65 * ticks_per_second..900 * ticks_per_second {
    expect names(world) == ["Emerald Pool", "Clockwork Geyser", "Roaring Vent"]
    tick(edit world)
  }
}

test "the other scenes show what their titles promise" {
  set_time_limit(120s)
  expect kinds_made_by(Scene.twins.rock()) == [:geyser, :geyser]
  expect kinds_made_by(Scene.giant.rock()) == [:geyser, :pool]
  expect kinds_made_by(Scene.organ.rock()) == [:geyser, :geyser, :geyser, :spouter, :steam_vent]
  expect kinds_made_by(Scene.untouched.rock()) == []
}

test "Organ pipes still has three geysers, a spouter and a steam vent at five minutes" {
  set_time_limit(120s)
  var world = world_of(Scene.organ.rock())
  expect kinds_after(edit world, 300) == [:geyser, :geyser, :geyser, :spouter, :steam_vent]
}

test "the same chamber is a pool, a geyser or a steam vent, by how near it is to hot rock" {
  expect kinds_made_by(throat_and_chamber(12)) == [:pool]
  expect kinds_made_by(throat_and_chamber(28)) == [:geyser]
  expect kinds_made_by(throat_and_chamber(33)) == [:steam_vent]
}

test "wet gravel turns a steam vent into a geyser" {
  var rock = throat_and_chamber(33)
  rock.trace(:gravel, [(mouth - 3, 28), (mouth + 3, 28)])
  expect kinds_made_by(rock) == [:geyser]
}

test "a geyser whose throat is widened is renamed once it has been seen to fall quiet" {
  set_time_limit(120s)
  var world = world_of(throat_and_chamber(26))
  expect kinds_after(edit world, 100) == [:geyser]

  expect world.park.terraces.tiers_over(mouth) > 1.0
  path = [(mouth - 6, 0), (mouth + 6, 0), (mouth + 2, 26), (mouth - 2, 26), (mouth - 2, 0)]
  for k in 1..path.size { drag(edit world, :chamber, path[k - 1], path[k]) }
  expect world.park.terraces.tiers_over(mouth) == 0.0
  expect kinds_after(edit world, 5) == [:geyser]
  expect kinds_after(edit world, 110) == [:pool]
}

// The names that the first vent has, in order, from now until it's this many seconds old.
fn names_until(edit world: World, seconds: Int) -> List<Text> {
  var seen: List<Text> = [world.park.vents.all[0].name]
  while world.park.vents.all[0].record.age < seconds * samples_per_second {
    tick(edit world)
    if seen.last() != world.park.vents.all[0].name { seen.push(world.park.vents.all[0].name) }
  }

  seen
}

fn plain_throat(depth: Int) -> World {
  var world = World(:untouched)
  drag(edit world, :throat, (66, 0), (66, depth))
  world
}

test "a geyser that plays for 43 seconds in every 63 is always a geyser" {
  set_time_limit(120s)
  var world = plain_throat(28)
  drag(edit world, :chamber, (46, 28), (86, 28))
  run_until(edit world, 85)
  expect names_until(edit world, 100) == ["Surprise Geyser", "Giant Geyser"]
  expect names_until(edit world, 900) == ["Giant Geyser"]
}

test "a big geyser becomes a steam vent once its jet has lasted twice as long as usual" {
  set_time_limit(120s)
  var world = plain_throat(28)
  drag(edit world, :chamber, (46, 28), (86, 28))
  run_until(edit world, 400)
  drag(edit world, :heat, (56, 32), (76, 32))
  expect names_until(edit world, 485) == ["Giant Geyser"]
  expect names_until(edit world, 505) == ["Giant Geyser", "Roaring Vent"]
  expect names_until(edit world, 700) == ["Roaring Vent"]
}

test "a joined vent whose long jets keep stopping isn't called perpetual" {
  set_time_limit(120s)
  var world = plain_throat(27)
  for (top, bottom) in [(67, 67), (81, 64), (75, 71)] {
    drag(edit world, :throat, (top, 0), (bottom, 27))
  }

  drag(edit world, :chamber, (61, 27), (71, 28))
  drag(edit world, :heat, (65, 29), (74, 29))
  run_until(edit world, 60)
  expect names_until(edit world, 420).all(name => name.ends_with("Geyser"))
}

test "a steam vent that's switched off becomes a quiet pool, and is never a geyser" {
  var world = World(:untouched)
  carve_geyser(edit world, depth: 12)
  drag(edit world, :heat, (63, 15), (69, 15))
  run_until(edit world, 25)
  expect names_until(edit world, 300) == ["Roaring Vent"]

  undo(edit world)
  expect names_until(edit world, 321).all(name => name.ends_with("Vent"))
  expect not names_until(edit world, 485).any(name => name.ends_with("Geyser"))
  expect names_until(edit world, 600) == ["Shiver Pool"]
}

test "an endless jet that's steam for 47 seconds and water for 24 is one steam vent" {
  set_time_limit(120s)
  var world = plain_throat(30)
  drag(edit world, :chamber, (51, 30), (81, 30))
  run_until(edit world, 330)
  expect names_until(edit world, 900) == ["Roaring Vent"]
}

test "a plain throat that hovers between pools has one name" {
  var world = plain_throat(each(24, 25))
  run_until(edit world, 450)
  expect names_until(edit world, 900) is [name] and name.ends_with("Pool")
}

test "a pool that's brought to a simmer is renamed, and then has one name" {
  set_time_limit(120s)
  var world = World(:untouched)
  drag(edit world, :chamber, (66, 0), (66, 10))
  expect names_until(edit world, 200) == ["New Vent", "Shiver Pool"]
  drag(edit world, :heat, (60, 16), (72, 16))
  run_until(edit world, 420)
  expect names_until(edit world, 900) is ["Sapphire Pool" | "Whisper Vent"]
}

test "an old pool isn't called quiet for a moment once it has a jet" {
  var world = plain_throat(24)
  run_until(edit world, 400)
  drag(edit world, :chamber, (64, 26), (68, 26))
  while world.park.vents.all[0].latest().height < 30 {
    expect world.park.vents.all[0].character.kind == :pool
      and world.park.vents.all[0].record.age < 430 * samples_per_second
    tick(edit world)
  }

  expect names_until(edit world, 440) == ["New Vent", "Surprise Geyser"]
}

// A throat and a chamber, with a shallow ditch that runs eight meters to one side of the mouth.
fn with_short_ditch(depth: Int) -> World {
  var world = World(:untouched)
  carve_geyser(edit world, depth: depth)
  drag(edit world, :throat, (66, 0), (74, 0))
  world
}

test "each geyser builds its own terrace, and a cold pool and bare ground have none" {
  var world = world_of(Scene.twins.rock())
  drag(edit world, :chamber, (14, 0), (14, 4))
  expect kinds_after(edit world, 100) == [:pool, :geyser, :geyser]
  expect world.park.vents.all.map(
    vent => world.park.terraces.tiers_over((vent.first + vent.last) / 2) > 1.0
  ) == [false, true, true]
  expect world.park.terraces.stacks[..14].all(stack => stack.is_empty())
}

test "a geyser with a ditch beside it still builds terraces" {
  var world = with_short_ditch(28)
  expect kinds_after(edit world, 100) == [:geyser]
  expect world.park.terraces.stacks.any(stack => not stack.is_empty())
}

test "a geyser's terraces lie around its throat, and not around the middle of its ditch" {
  set_time_limit(120s)
  var world = world_with_ditch([66])
  run_until(edit world, 300)
  ledges = world.park.terraces.stacks.map(stack => stack.size)
  expect ledges[28..33].sum() > 5 and ledges[48..].sum() == 0
}

test "a steam vent with a ditch beside it isn't cold" {
  var world = with_short_ditch(33)
  expect kinds_after(edit world, 100) == [:steam_vent]
  expect world.park.vents.all[0].record.mean_celsius(20) >= 80
}

// A passage straight down, over one dab of hot rock.
fn shaft_over_dab(tool: Tool, depth: Int, dab: Int) -> World {
  var world = World(:untouched)
  drag(edit world, tool, (66, 0), (66, depth))
  drag(edit world, :heat, (66, dab), (66, dab))
  world
}

// Runs on, and expects no part of a mouth to be held down for ten seconds on end. With no jet,
// that's to be over 1.5 bar, or to be water at 104 °C from which no steam gets out.
fn expect_open_mouths(edit world: World, seconds: Int) {
  var pressed = List.filled(grid.columns, 0), unboiled = List.filled(grid.columns, 0)
  for _ in 0..seconds * ticks_per_second {
    tick(edit world)
    for vent in world.park.vents.all {
      for outlet in vent.outlets {
        (k, cell) = (outlet.column, world.park.ground.waters.cells[outlet.column])
        is_pressed = cell.pressure() > bar / 2 and outlet.latest.height < 30
        is_unboiled =
          cell.water > 500_000 and cell.temperature() > 104_000 and outlet.outflow.steam == 0
        pressed[k] = if is_pressed { pressed[k] + 1 } else { 0 }
        unboiled[k] = if is_unboiled { unboiled[k] + 1 } else { 0 }
        expect pressed[k] < 10 * ticks_per_second and unboiled[k] < 10 * ticks_per_second
      }
    }
  }
}

test "water on top of a throat full of steam is near one bar, and boils" {
  set_time_limit(120s)
  (tool, depth, dab) = each((Tool.throat, 10, 18), (Tool.throat, 4, 13), (Tool.chamber, 12, 18))
  var world = shaft_over_dab(tool, depth, dab)
  expect_open_mouths(edit world, 600)
}

type Depth = Int where 2 <= it <= 14
type Gap = Int where 4 <= it <= 10
type Ditch = Int where 0 <= it <= 5

test "however steam comes up under a mouth, its water isn't held down" (
  is_wide: Bool,
  depth: Depth,
  gap: Gap,
  ditch: Ditch,
) {
  set_time_limit(120s)
  var world = shaft_over_dab(if is_wide { :chamber } else { :throat }, depth, depth + gap)
  drag(edit world, :throat, (66, 0), (66 + ditch, 0))
  expect_open_mouths(edit world, 70)
}

test "a throat that sprays under three meters is a spouter for good, and never a dry hole" {
  set_time_limit(120s)
  (depth, dab) = each((14, 19), (6, 12))
  var world = shaft_over_dab(:throat, depth, dab)
  expect not names_until(edit world, 240).any(name => name.ends_with("Hole"))
  expect names_until(edit world, 600) == ["Tireless Spouter"]
}

test "a shaft that pours out its water with under a meter of spray is a pool" {
  set_time_limit(120s)
  var world = shaft_over_dab(:chamber, 10, 12)
  expect not names_until(edit world, 240).any(name => name.ends_with("Hole"))
  expect names_until(edit world, 600) == ["Sapphire Pool"]
}

test "a throat whose water is all drawn off by its neighbor is a dry hole" {
  set_time_limit(120s)
  var world = plain_throat(30)
  drag(edit world, :throat, (50, 0), (50, 20))
  drag(edit world, :throat, (50, 20), (66, 30))
  run_until(edit world, 300)
  expect world.park.vents.all[0].outflow == flow.Discharge {}
  expect names(world) == ["Thirsty Hole", "Tireless Spouter"]
}
