import ./boiling { bar }
import ./flow
import ./grid { Place }
import ./ground { ticks_per_second }
import ./naming { Kind }
import ./record { samples_per_second }
import ./rock { Tool }
import ../helpers/rocks { hot_bedrock, mouth, throat_and_chamber }
import ./scenes { Scene }

fn Park.kinds_after(edit self, seconds: Int) -> List<Kind> {
  for _ in 0..seconds * ticks_per_second { @tick() }
  @vents.all.map(vent => vent.character.kind)
}

fn kinds_made_by(take rock: Rock) -> List<Kind> {
  var park = Park(rock)
  park.kinds_after(100)
}

test "the first scene is a pool, a geyser and a steam vent, and stays so" {
  set_time_limit(120s)
  var park = Park(Scene.neighbors.rock())
  expect park.kinds_after(Scene.neighbors.head_start) == [:pool, :geyser, :steam_vent]
  park.run_until(65)
  for _ in 65 * ticks_per_second..900 * ticks_per_second {
    expect park.vents.all.map(vent => vent.name)
      == ["Emerald Pool", "Clockwork Geyser", "Roaring Vent"]
    park.tick()
  }
}

test "the other scenes show what their titles promise" {
  set_time_limit(120s)
  expect kinds_made_by(Scene.twins.rock()) == [:geyser, :geyser]
  expect kinds_made_by(Scene.giant.rock()) == [:geyser, :pool]
  expect kinds_made_by(Scene.organ.rock()) == [:geyser, :geyser, :geyser, :spouter, :steam_vent]
  expect kinds_made_by(Scene.untouched.rock()) == []
}

test "Organ pipes still has three geysers, a spouter and a steam vent at five minutes" {
  set_time_limit(120s)
  var park = Park(Scene.organ.rock())
  expect park.kinds_after(300) == [:geyser, :geyser, :geyser, :spouter, :steam_vent]
}

test "the same chamber is a pool, a geyser or a steam vent, by how near it is to hot rock" {
  expect kinds_made_by(throat_and_chamber(12)) == [:pool]
  expect kinds_made_by(throat_and_chamber(28)) == [:geyser]
  expect kinds_made_by(throat_and_chamber(33)) == [:steam_vent]
}

test "wet gravel turns a steam vent into a geyser" {
  var rock = throat_and_chamber(33)
  rock.trace(:gravel, [(mouth - 3, 28), (mouth + 3, 28)])
  expect kinds_made_by(rock) == [:geyser]
}

test "a geyser whose throat is widened is renamed once it has been seen to fall quiet" {
  set_time_limit(120s)
  var rock = throat_and_chamber(26)
  var park = Park(rock)
  expect park.kinds_after(100) == [:geyser]

  rock.trace(:chamber, [
    (mouth - 6, 0),
    (mouth + 6, 0),
    (mouth + 2, 26),
    (mouth - 2, 26),
    (mouth - 2, 0),
  ])
  expect park.terraces.tiers_over(mouth) > 1.0
  park.reshape(rock)
  expect park.terraces.tiers_over(mouth) == 0.0
  expect park.kinds_after(5) == [:geyser]
  expect park.kinds_after(110) == [:pool]
}

test "a sealed chamber over hot rock cracks its own way to the surface, and becomes a geyser" {
  var rock = hot_bedrock()
  rock.trace(:chamber, [(mouth - 1, 29), (mouth + 1, 29)])
  expect kinds_made_by(rock) == [:geyser]
}

// The hot rock begins at row 35 here, and a chamber reaches two meters below its center.
fn opens_a_vent(row: Int, half_width: Int) -> Bool {
  var park = Park(Scene.untouched.rock())
  park.drag(:chamber, (43 - half_width, row), (43 + half_width, row))
  not park.kinds_after(80).is_empty()
}

test "as the guide says, a sealed chamber a few meters above the hot rock breaks out" {
  set_time_limit(120s)
  meters = each(2..=5)
  expect opens_a_vent(32 - meters, each(0, 3, 8))
}

test "a sealed chamber that's cut into the hot rock stays sealed" {
  set_time_limit(120s)
  expect not opens_a_vent(35, each(0, 3))
}

test "a sealed chamber in cool rock stays sealed" {
  var rock = hot_bedrock()
  rock.trace(:chamber, [(mouth - 1, 14), (mouth + 1, 14)])
  expect kinds_made_by(rock) == []
}

// The names that the first vent has, in order, from now until it's this many seconds old.
fn Park.names_until(edit self, seconds: Int) -> List<Text> {
  var names: List<Text> = [@vents.all[0].name]
  while @vents.all[0].record.age < seconds * samples_per_second {
    @tick()
    if names.last() != @vents.all[0].name { names.push(@vents.all[0].name) }
  }

  names
}

fn Park.run_until(edit self, seconds: Int) { _ = @names_until(seconds) }

fn Park.drag(edit self, tool: Tool, from: (Int, Int), to: (Int, Int)) {
  var rock = @ground.rock
  rock.trace(tool, [from, to])
  @reshape(rock)
}

fn park_with_throat(depth: Int) -> Park {
  var park = Park(Scene.untouched.rock())
  park.drag(:throat, (66, 0), (66, depth))
  park
}

test "a geyser that plays for 43 seconds in every 63 is always a geyser" {
  set_time_limit(120s)
  var park = park_with_throat(28)
  park.drag(:chamber, (46, 28), (86, 28))
  park.run_until(85)
  expect park.names_until(100) == ["Surprise Geyser", "Giant Geyser"]
  expect park.names_until(900) == ["Giant Geyser"]
}

test "a big geyser becomes a steam vent once its jet has lasted twice as long as usual" {
  set_time_limit(120s)
  var park = park_with_throat(28)
  park.drag(:chamber, (46, 28), (86, 28))
  park.run_until(400)
  park.drag(:heat, (56, 32), (76, 32))
  expect park.names_until(485) == ["Giant Geyser"]
  expect park.names_until(505) == ["Giant Geyser", "Roaring Vent"]
  expect park.names_until(700) == ["Roaring Vent"]
}

test "a joined vent whose long jets keep stopping isn't called perpetual" {
  set_time_limit(120s)
  var park = park_with_throat(27)
  for (top, bottom) in [(67, 67), (81, 64), (75, 71)] { park.drag(:throat, (top, 0), (bottom, 27)) }
  park.drag(:chamber, (61, 27), (71, 28))
  park.drag(:heat, (65, 29), (74, 29))
  park.run_until(60)
  expect park.names_until(420).all(name => name.ends_with("Geyser"))
}

test "a steam vent that's switched off becomes a quiet pool, and is never a geyser" {
  var park = park_with_throat(12)
  park.drag(:chamber, (63, 12), (69, 12))
  unheated = copy park.ground.rock
  park.drag(:heat, (63, 15), (69, 15))
  park.run_until(25)
  expect park.names_until(300) == ["Roaring Vent"]

  park.reshape(unheated)
  expect park.names_until(321).all(name => name.ends_with("Vent"))
  expect not park.names_until(485).any(name => name.ends_with("Geyser"))
  expect park.names_until(600) == ["Shiver Pool"]
}

test "an endless jet that's steam for 47 seconds and water for 24 is one steam vent" {
  set_time_limit(120s)
  var park = park_with_throat(30)
  park.drag(:chamber, (51, 30), (81, 30))
  park.run_until(330)
  expect park.names_until(900) == ["Roaring Vent"]
}

test "a plain throat that hovers between pools has one name" {
  var park = park_with_throat(each(24, 25))
  park.run_until(450)
  expect park.names_until(900) is [name] and name.ends_with("Pool")
}

test "a pool that's brought to a simmer is renamed, and then has one name" {
  set_time_limit(120s)
  var park = Park(Scene.untouched.rock())
  park.drag(:chamber, (66, 0), (66, 10))
  expect park.names_until(200) == ["New Vent", "Shiver Pool"]
  park.drag(:heat, (60, 16), (72, 16))
  park.run_until(420)
  expect park.names_until(900) is ["Sapphire Pool" | "Whisper Vent"]
}

test "an old pool isn't called quiet for a moment once it has a jet" {
  var park = park_with_throat(24)
  park.run_until(400)
  park.drag(:chamber, (64, 26), (68, 26))
  while park.vents.all[0].latest().height < 30 {
    expect park.vents.all[0].character.kind == :pool
      and park.vents.all[0].record.age < 430 * samples_per_second
    park.tick()
  }

  expect park.names_until(440) == ["New Vent", "Surprise Geyser"]
}

test "each geyser builds its own terrace, and a cold pool and bare ground have none" {
  var park = Park(Scene.twins.rock())
  park.drag(:chamber, (14, 0), (14, 4))
  expect park.kinds_after(100) == [:pool, :geyser, :geyser]
  expect park.vents.all.map(vent => park.terraces.tiers_over((vent.first + vent.last) / 2) > 1.0)
    == [false, true, true]
  expect park.terraces.stacks[..14].all(stack => stack.is_empty())
}

// A throat and a chamber, with a shallow ditch that runs eight meters to one side of the mouth.
fn park_with_ditch(depth: Int) -> Park {
  var park = park_with_throat(depth)
  park.drag(:chamber, (63, depth), (69, depth))
  park.drag(:throat, (66, 0), (74, 0))
  park
}

test "a geyser with a ditch beside it still builds terraces" {
  var park = park_with_ditch(28)
  expect park.kinds_after(100) == [:geyser]
  expect park.terraces.stacks.any(stack => not stack.is_empty())
}

test "a geyser's terraces lie around its throat, and not around the middle of its ditch" {
  set_time_limit(120s)
  var park = park_with_ditch(28)
  park.drag(:throat, (66, 0), (96, 0))
  park.run_until(300)
  ledges = park.terraces.stacks.map(stack => stack.size)
  expect ledges[28..33].sum() > 5 and ledges[48..].sum() == 0
}

test "a steam vent with a ditch beside it isn't cold" {
  var park = park_with_ditch(33)
  expect park.kinds_after(100) == [:steam_vent]
  expect park.vents.all[0].record.mean_celsius(20) >= 80
}

test "a geyser keeps its name when its mouth is widened by a drag toward it" {
  side = each(-1, 1)
  var park = Park(Scene.neighbors.rock())
  park.run_until(70)
  for away in [3, 2, 1] {
    park.drag(:throat, (50 + side * away, 0), (50 + side * away, 0))
  }

  expect park.vents.all[1].name == "Clockwork Geyser"
}

test "a geyser keeps its name when it's cut off from its ditch" {
  side = each(-1, 1)
  var park = Park(Scene.neighbors.rock())
  park.run_until(70)
  park.drag(:throat, (50, 0), (50 + side * 8, 0))
  park.drag(:fill, (50 + side * 3, 0), (50 + side * 3, 0))
  expect park.vents.all.first_where(vent => vent.first <= 50 <= vent.last)?.name
    == "Clockwork Geyser"
}

test "the pressure in a sealed chamber builds smoothly until it cracks" {
  var park = Park(Scene.untouched.rock())
  park.drag(:chamber, (50, 29), (60, 29))
  (cells, middle) = (park.ground.hollows.size, 29 * grid.columns + 55)
  expect park.kinds_after(25) == []
  while park.ground.hollows.size == cells {
    was = park.ground.waters.cells[middle].pressure()
    park.tick()
    expect (Int(park.ground.waters.cells[middle].pressure()) - was).abs() < bar
  }
}

// A sealed chamber whose crack has been running for this many ticks.
fn cracking_park(ticks: Int) -> Park {
  var park = Park(Scene.untouched.rock())
  park.drag(:chamber, (50, 29), (52, 29))
  cells = park.ground.hollows.size
  while park.ground.hollows.size == cells { park.tick() }
  for _ in 0..ticks { park.tick() }
  park
}

test "undoing a chamber as it cracks leaves untouched ground" {
  var park = cracking_park(10)
  park.reshape(Scene.untouched.rock())
  expect park.kinds_after(5) == [] and park.ground.hollows.is_empty()
}

// Whether there's a way down from this open cell to the row, through open cells.
fn leads_down(rock: Rock, from: Place, row: Int) -> Bool {
  var found = Set.of([from]), waiting: List<Place> = [from]
  while waiting.pop() is some(place) {
    if grid.row_of(place) >= row { return true }
    for neighbor in grid.neighbors(place) {
      if neighbor is some(next) and rock.is_open(next) and not found.has(next) {
        found.add(next)
        waiting.push(next)
      }
    }
  }

  false
}

type CrackTicks = Int where 0 <= it <= 50
type FillColumn = Int where 44 <= it <= 54
type FillRow = Int where 0 <= it <= 27

test "wherever a running crack is filled, it only grows while it's joined to its chamber" (
  ticks: CrackTicks,
  column: FillColumn,
  row: FillRow,
  is_across: Bool,
) {
  set_time_limit(120s)
  var park = cracking_park(ticks)
  park.drag(:fill, (column, row), (if is_across { 98 - column } else { column }, row))
  for _ in 0..2 * ticks_per_second {
    was = copy park.ground.rock
    park.tick()
    for hollow in park.ground.hollows {
      expect was.is_open(hollow.place) or leads_down(park.ground.rock, hollow.place, 29)
    }
  }
}

test "a kept park whose vents aren't those of its rock is refused" {
  kept = Park(Scene.twins.rock()).stand_in()
  expect Park.from_stand_in(kept) is not none
  expect Park.from_stand_in(KeptPark { ..kept, vents: Vents(Scene.giant.rock()) }) is none
}

// A passage straight down, over one dab of hot rock.
fn park_over_dab(tool: Tool, depth: Int, dab: Int) -> Park {
  var park = Park(Scene.untouched.rock())
  park.drag(tool, (66, 0), (66, depth))
  park.drag(:heat, (66, dab), (66, dab))
  park
}

// Runs on, and expects no part of a mouth to be held down for ten seconds on end. With no jet,
// that's to be over 1.5 bar, or to be water at 104 °C from which no steam gets out.
fn Park.expect_open_mouths(edit self, seconds: Int) {
  var pressed = List.filled(grid.columns, 0), unboiled = List.filled(grid.columns, 0)
  for _ in 0..seconds * ticks_per_second {
    @tick()
    for vent in @vents.all {
      for outlet in vent.outlets {
        (k, cell) = (outlet.column, @ground.waters.cells[outlet.column])
        is_pressed = cell.pressure() > bar / 2 and outlet.latest.height < 30
        is_unboiled =
          cell.water > 500_000 and cell.temperature() > 104_000 and outlet.outflow.steam == 0
        pressed[k] = if is_pressed { pressed[k] + 1 } else { 0 }
        unboiled[k] = if is_unboiled { unboiled[k] + 1 } else { 0 }
        expect pressed[k] < 10 * ticks_per_second and unboiled[k] < 10 * ticks_per_second
      }
    }
  }
}

test "water on top of a throat full of steam is near one bar, and boils" {
  set_time_limit(120s)
  (tool, depth, dab) = each((Tool.throat, 10, 18), (Tool.throat, 4, 13), (Tool.chamber, 12, 18))
  var park = park_over_dab(tool, depth, dab)
  park.expect_open_mouths(600)
}

type Depth = Int where 2 <= it <= 14
type Gap = Int where 4 <= it <= 10
type Ditch = Int where 0 <= it <= 5

test "however steam comes up under a mouth, its water isn't held down" (
  is_wide: Bool,
  depth: Depth,
  gap: Gap,
  ditch: Ditch,
) {
  set_time_limit(120s)
  var park = park_over_dab(if is_wide { :chamber } else { :throat }, depth, depth + gap)
  park.drag(:throat, (66, 0), (66 + ditch, 0))
  park.expect_open_mouths(70)
}

test "a throat that sprays under three meters is a spouter for good, and never a dry hole" {
  set_time_limit(120s)
  (depth, dab) = each((14, 19), (6, 12))
  var park = park_over_dab(:throat, depth, dab)
  expect not park.names_until(240).any(name => name.ends_with("Hole"))
  expect park.names_until(600) == ["Tireless Spouter"]
}

test "a shaft that pours out its water with under a meter of spray is a pool" {
  set_time_limit(120s)
  var park = park_over_dab(:chamber, 10, 12)
  expect not park.names_until(240).any(name => name.ends_with("Hole"))
  expect park.names_until(600) == ["Sapphire Pool"]
}

test "a throat whose water is all drawn off by its neighbor is a dry hole" {
  set_time_limit(120s)
  var park = park_with_throat(30)
  park.drag(:throat, (50, 0), (50, 20))
  park.drag(:throat, (50, 20), (66, 30))
  park.run_until(300)
  expect park.vents.all[0].outflow == flow.Discharge {}
  expect park.vents.all.map(vent => vent.name) == ["Thirsty Hole", "Tireless Spouter"]
}
