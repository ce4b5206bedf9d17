import random { Rng }
import ../helpers/samples { calm, dry, spray, steam, water, wisp }
import ./rock { Tool }

fn spans(vents: Vents) -> List<(Int, Int, Int)> {
  vents.all.map(vent => (vent.id, Int(vent.first), Int(vent.last)))
}

test "a vent keeps its identity as it's widened, merged and split" {
  var rock = Rock()
  rock.trace(:throat, [(0, 0), (0, 5)])
  rock.trace(:throat, [(4, 0), (5, 0)])
  var vents = Vents(rock)
  expect spans(vents) == [(0, 0, 0), (1, 4, 5)]
  expect vents.all.map(vent => vent.name) == ["New Vent", "Nameless Vent"]

  rock.trace(:throat, [(0, 0), (columns - 1, 0)])
  vents.follow(rock)
  expect spans(vents) == [(0, 0, columns - 1)]

  rock.trace(:fill, [(9, 0), (9, 0)])
  vents.follow(rock)
  expect spans(vents) == [(0, 0, 7), (2, 11, columns - 1)]
}

fn lone_vent() -> Vents {
  var rock = Rock()
  rock.trace(:throat, [(0, 0), (0, 5)])
  Vents(rock)
}

// Has the vent show each sample for so many seconds, and returns the characters that it's given in
// that time, in order.
fn Vents.play(edit self, parts: [(Sample, Int)]) -> List<Character> {
  var given = List<Character>()
  for (sample, seconds) in parts {
    for _ in 0..seconds * samples_per_second {
      name = copy @all[0].name
      @all[0].note(sample)
      rename(edit @all)
      if @all[0].name != name { given.push(@all[0].character) }
    }
  }

  given
}

fn Vents.stays_a_geyser(edit self, parts: [(Sample, Int)]) -> Bool {
  @all[0].character.kind == :geyser and @play(parts).all(character => character.kind == :geyser)
}

type EruptionSeconds = Int where 1 <= it <= 180
type Eruptions = List<EruptionSeconds> where 1 <= it.size <= 5

test "a geyser's jet is endless only after 40 seconds, and twice its longest eruption" (
  eruptions: Eruptions,
  is_steam: Bool,
) {
  var vents = lone_vent()
  for seconds in eruptions { _ = vents.play([(water, seconds), (calm, 10)]) }
  limit = max(40, 2 * Int(eruptions.max() else 1))
  (jet, endless) = if is_steam { (steam, Character.loud_steam) } else { (water, Character.spouter) }
  expect vents.stays_a_geyser([(jet, limit - 1)])
  expect vents.play([(jet, 2)]).last() == endless
}

type Minutes = Int where 0 <= it <= 5

test "a jet of over three minutes makes no geyser, and earns a later jet no more time" (
  earlier_rests: List<Minutes>,
  extra: Minutes,
) {
  var vents = lone_vent()
  for rest in earlier_rests { _ = vents.play([(water, 5), (calm, 5 + rest * 60)]) }
  _ = vents.play([(steam, 181 + extra * 60)])
  expect vents.play([(calm, 30), (steam, 10)]).all(character => character.kind != :geyser)

  // That last jet was short, so when it stops it's the first eruption of a new geyser.
  expect vents.play([(calm, 10)]) == [:young_geyser]
  expect vents.play([(water, 41)]).last() == :spouter
}

type RestSeconds = Int where 3 <= it <= 400

test "whatever went before, a vent begins afresh just when it has rested four minutes" (
  earlier: List<(EruptionSeconds, RestSeconds)>,
  rest: RestSeconds,
) {
  set_time_limit(120s)
  var vents = lone_vent()
  for (seconds, pause) in earlier { _ = vents.play([(water, seconds), (calm, pause)]) }
  _ = vents.play([(water, 5), (calm, rest)])
  if rest >= 240 { expect vents.all[0].character.kind == :pool }
  _ = vents.play([(water, 5)])
  expect (vents.all[0].character.kind == :geyser) == (rest < 240)
  _ = vents.play([(calm, 3)])
  expect (vents.all[0].character == :young_geyser) == (rest >= 240)
}

// Parts that last for `seconds` in all. Many of their figures are at or beside a line between
// names.
fn draw_parts(edit rng: Rng, seconds: Int, heights: [Int]) -> List<(Sample, Int)> {
  longest = [4, 15, 50, 120][rng.below(4)]
  var parts = List<(Sample, Int)>(), left = seconds
  while left > 0 {
    sample = Sample {
      activity: [Activity.dry, :brimming, :brimming, :steaming][rng.below(4)],
      height: heights[rng.below(heights.size)],
      celsius: [10, 24, 25, 40, 59, 60, 97][rng.below(7)],
    }

    length = min(1 + rng.below(if rng.below(20) == 0 { 120 } else { longest }), left)
    parts.push((sample, length))
    left -= length
  }

  parts
}

// The seconds that a geyser's own rules may add to its renaming, once its jet never stops or never
// comes. After the wait for a missing jet, the vent still has to be seen through a cycle.
fn Vents.grace(self, has_jet: Bool) -> Int {
  eruptions = @all[0].record.eruptions
  spans = if has_jet {
    eruptions.map(eruption => eruption.length())
  } else {
    record.intervals_of(eruptions)
  }

  2 * (spans.max() else 0).ceil_div(samples_per_second) + (if has_jet { 2 } else { 120 })
}

const mixes_of_heights: List<List<Int>> = [
  [0],
  [0, 29],
  [0, 0, 29, 30, 180, 210],
  [30, 210],
  [0, 0, 1],
  [7, 9, 10, 10, 29],
  [10, 29],
]

fn draw_heights(edit rng: Rng) -> List<Int> { mixes_of_heights[rng.below(mixes_of_heights.size)] }

test "whatever went before, four minutes of any short cycle settle the name" (seed: u64) {
  var rng = random.new(seed), vents = lone_vent()
  (heights_before, heights) = (draw_heights(edit rng), draw_heights(edit rng))
  _ = vents.play(draw_parts(edit rng, rng.below(400), heights_before) + [(calm, 2)])

  period = [1 + rng.below(120), 120 - rng.below(20)][rng.below(2)]
  cycle = draw_parts(edit rng, period, heights)
    .flat_map(((sample, seconds)) => List.filled(seconds, sample))
  seconds = List.filled_by(max(720, vents.grace(false) + 120), k => (cycle[k % period], 1))

  // A geyser's rhythm begins with the first of its eruptions that's seen whole.
  is_jet = seconds.map(part => part.0.height >= 30)
  start = List
    .filled_by(period, k => k + 2)
    .first_where(k => is_jet[k] and not is_jet[k - 1] and not is_jet[k - 2])
  settled = if start is some(k) { k + 241 } else { max(240, vents.grace(is_jet.has(true))) }
  _ = vents.play(seconds[..settled])
  expect vents.all[0].character != :unknown
  expect vents.play(seconds[settled..]) == []
}

test "an endless jet is named for what it mostly is, whatever it was before" {
  period = each(20, 50, 71, 80, 90, 120)
  (most, least, right) =
    each((steam, water, Character.loud_steam), (water, steam, Character.spouter))
  longer = (period * 54).ceil_div(100)
  var vents = lone_vent()
  _ = vents.play([(least, each(0, 200))])
  seconds = List.filled_by(480, k => (if k % period < period - longer { least } else { most }, 1))
  _ = vents.play(seconds[..180])
  expect vents.all[0].character == right and vents.play(seconds[180..]) == []
}

test "a jet that's slow to be called endless isn't named for its last few seconds" {
  var vents = lone_vent()
  _ = vents.play([(water, 130), (calm, 5), (water, 1)])
  expect vents.play(repeated([(water, 25), (steam, 13)], 480)) == [:spouter]
}

fn repeated(cycle: [(Sample, Int)], seconds: Int) -> List<(Sample, Int)> {
  List.filled_by(seconds / cycle.sum(part => part.1) * cycle.size, k => cycle[k % cycle.size])
}

// Whether a vent keeps one name as it spends five minutes in each of two cycles by turns.
fn rides_out(one: [(Sample, Int)], other: [(Sample, Int)]) -> Bool {
  var vents = lone_vent()
  _ = vents.play(repeated(one, 300))
  vents.play(repeated(other, 300) + repeated(one, 300)).is_empty()
}

test "a vent that drifts slowly to and fro across a line keeps its name" {
  (tall, short) = (Sample { ..water, height: 183 }, Sample { ..water, height: 178 })
  sides: List<(List<(Sample, Int)>, List<(Sample, Int)>)> = [
    ([(Sample { ..calm, celsius: 24 }, 1)], [(Sample { ..calm, celsius: 26 }, 1)]),
    ([(Sample { ..calm, celsius: 59 }, 1)], [(Sample { ..calm, celsius: 61 }, 1)]),
    ([(calm, 14), (dry, 6)], [(calm, 15), (dry, 5)]),
    ([(calm, 14), (wisp, 6)], [(calm, 15), (wisp, 5)]),
    ([(dry, 16), (wisp, 4)], [(dry, 15), (wisp, 5)]),
    ([(steam, 25), (water, 24)], [(steam, 24), (water, 25)]),
    ([(water, 5), (calm, 10)], [(water, 5), (calm, 11)]),
    ([(tall, 20), (calm, 10)], [(short, 20), (calm, 10)]),
    (
      [(water, 5), (calm, 26), (water, 5), (calm, 33)],
      [(water, 5), (calm, 23), (water, 5), (calm, 33)],
    ),
  ]

  (one, other) = sides[each(0..sides.size)]
  expect rides_out(one, other) and rides_out(other, one)
}

// This only holds one way, since an ebbing pool that's quite dry for five minutes has changed.
expect rides_out([(dry, 1)], [(dry, 49), (calm, 1)])

// So does this, since a pool is renamed once its spray has been a meter high for 40 seconds.
expect rides_out([(Sample { ..spray, height: 10 }, 1)], [(Sample { ..spray, height: 8 }, 1)])

const steady_ways: List<(List<(Sample, Int)>, Character)> = [
  ([(water, 1)], :spouter),
  ([(spray, 1)], :spouter),
  ([(steam, 1)], :loud_steam),
  ([(wisp, 1)], :soft_steam),
  ([(Sample { ..calm, celsius: 63 }, 1)], :hot_pool),
  ([(Sample { ..calm, celsius: 57 }, 1)], :warm_pool),
  ([(Sample { ..calm, celsius: 28 }, 1)], :warm_pool),
  ([(Sample { ..calm, celsius: 22 }, 1)], :cold_pool),
  ([(calm, 6), (dry, 4)], :ebbing_pool),
  ([(dry, 1)], :hole),
]

test "a lasting change earns its name within three minutes" {
  (before, _) = steady_ways[each(0..steady_ways.size)]
  (after, earned) = steady_ways[each(0..steady_ways.size)]
  var vents = lone_vent()
  _ = vents.play(repeated(before, 200) + repeated(after, 180))
  expect vents.all[0].character == earned
}

const rhythms: List<(List<(Sample, Int)>, Character)> = [
  ([(water, 5), (calm, 9)], :quick_geyser),
  ([(water, 5), (calm, 13)], :steady_geyser),
  ([(water, 5), (calm, 15), (water, 5), (calm, 30)], :fitful_geyser),
  ([(Sample { ..water, height: 200 }, 18), (calm, 12)], :giant_geyser),
]

test "a geyser that changes its rhythm for good is renamed too" {
  (before, _) = rhythms[each(0..rhythms.size)]
  (after, earned) = rhythms[each(0..rhythms.size)]
  var vents = lone_vent()
  _ = vents.play(repeated(before, 200) + repeated(after, 240))
  expect vents.all[0].character == earned
}

// The characters that a vent is given in 20 seconds of something new.
fn soon_after(before: Sample, seconds: Int, after: Sample) -> List<Character> {
  var vents = lone_vent()
  _ = vents.play([(before, seconds)])
  vents.play([(after, 20)])
}

test soon_after {
  dry, 200, Sample { ..calm, celsius: 10 }  => [:cold_pool]
  dry, 200, Sample { ..calm, height: 1 }    => [:ebbing_pool]
  dry, 200, wisp                            => [:soft_steam]
  dry, 200, water                           => [:unknown]
  calm, 200, wisp                           => [:soft_steam]
  wisp, 200, Sample { ..water, height: 50 } => [:unknown]
  wisp, 200, steam                          => [:loud_steam]
  wisp, 200, calm                           => []
  calm, 200, Sample { ..calm, celsius: 40 } => []
  calm, 110, Sample { ..calm, celsius: 40 } => [:warm_pool]
  calm, 115, Sample { ..calm, celsius: 40 } => []
  calm, 60, Sample { ..calm, celsius: 40 }  => [:warm_pool]
}

test "a geyser that erupts in bursts is remembered through its long jet and its long rest" {
  cycle = [(water, 45)] + repeated([(calm, 3), (water, 1)], 32) + [(calm, 43)]
  var vents = lone_vent()
  _ = vents.play(repeated(cycle, 240))
  expect vents.all[0].character.kind == :geyser and vents.play(repeated(cycle, 360)) == []
}

test "a geyser that falls quiet is waited for twice as long as its last five intervals" {
  (eruptions, wait) = each((0, 100), (5, 140), (6, 40))
  var vents = lone_vent()
  _ = vents.play([(calm, 200), (water, 5)])
  for k in 0..eruptions {
    _ = vents.play([(calm, if k == 0 { 65 } else { 15 }), (water, 5)])
  }

  _ = vents.play([(calm, 2)])
  expect vents.stays_a_geyser([(calm, wait - 3)])
  expect vents.play([(calm, 1)]) == [:hot_pool]
}

test "a new vent doesn't take the name of one on either side" {
  var rock = Rock(), vents = Vents(rock)
  for column in [50, 10, 90, 30] {
    rock.trace(:throat, [(column, 0), (column, 1)])
    vents.follow(rock)
  }

  expect vents.all.map(vent => vent.name)
    == ["Nameless Vent", "New Vent 2", "New Vent", "Untried Vent"]
}

fn three_vents() -> Vents {
  var rock = Rock()
  for column in [10, 20, 30] { rock.trace(:throat, [(column, 0), (column, 1)]) }
  Vents(rock)
}

fn names(vents: Vents) -> List<Text> { vents.all.map(vent => vent.name) }

test "words stay as the noun follows the vent, until they're taken off" {
  var vents = lone_vent()
  expect vents.give_words(0, "Mabel's") and names(vents) == ["Mabel's Vent"]
  for (parts, noun) in [
    ([(dry, 60), (dry, 1)], "Hole"),
    ([(calm, 30), (calm, 1)], "Pool"),
    ([(water, 5), (calm, 5)], "Geyser"),
    ([(water, 60), (water, 1)], "Spouter"),
    ([(steam, 180), (steam, 1)], "Vent"),
  ] {
    _ = vents.play(parts)
    expect names(vents) == ["Mabel's {noun}"]
  }

  expect vents.give_words(0, "") and names(vents) == ["Roaring Vent"]
}

test "the words that a vent already has are no change, and nor are any for a vent that has gone" {
  var vents = three_vents()
  expect vents.give_words(0, "Mine")
  expect not vents.give_words(0, "Mine") and not vents.give_words(1, "")
  expect not vents.give_words(3, "Other")
  expect names(vents) == ["Mine Vent", "Nameless Vent", "Untried Vent"]
}

test "a name that another vent has is given with a number, until its character changes" {
  var vents = three_vents()
  for id in [2, 0, 1] { expect vents.give_words(id, "Twin") }
  expect names(vents) == ["Twin Vent 2", "Twin Vent 3", "Twin Vent"]
  _ = vents.play([(calm, 30)])
  expect names(vents) == ["Twin Pool", "Twin Vent 3", "Twin Vent"]
}

test "the visitor and the rangers never take each other's names" {
  var vents = three_vents()
  expect vents.give_words(1, "New") and vents.give_words(2, "Nameless")
  expect names(vents) == ["New Vent", "New Vent 2", "Nameless Vent"]
  expect vents.give_words(1, "")
  expect names(vents) == ["New Vent", "Untried Vent", "Nameless Vent"]
}

test "a vent that's widened and then narrowed keeps its record and its name" {
  var vents = lone_vent()
  _ = vents.play([(calm, 30)])
  for (first, last) in [(0, 6), (6, 6)] {
    var rock = Rock()
    rock.trace(:throat, [(first, 0), (last, 0)])
    vents.follow(rock)
    expect spans(vents) == [(0, first, last)]
    expect (vents.all[0].name, vents.all[0].record.age) == ("Sapphire Pool", 150)
  }
}

type Nearby = Int where 14 <= it <= 26
data Cut { from: Nearby, to: Nearby, is_fill: Bool, is_deep: Bool }

test "however the ground around a throat is recarved, its record stays with it" (
  begun_at: Nearby,
  cuts: List<Cut>,
) {
  // The first drag runs along the surface, and then goes down.
  var rock = Rock()
  rock.trace(:throat, [(begun_at, 0), (begun_at, 0)])
  var vents = Vents(rock)
  rock.trace(:throat, [(begun_at, 0), (20, 0), (20, 5)])
  vents.follow(rock)
  _ = vents.play([(calm, 30)])

  for cut in cuts {
    depth = if cut.is_deep { 2 } else { 0 }
    rock.trace(if cut.is_fill { :fill } else { :throat }, [(cut.from, 0), (cut.to, depth)])
    rock.trace(:throat, [(20, 0), (20, 5)])
    vents.follow(rock)
    kept = vents.all.filter(vent => vent.record.age > 0)
    expect kept is [vent] and vent.first <= 20 <= vent.last and vent.name == "Sapphire Pool"
  }
}

// Has water leave one column for so many seconds, at a speed that throws it this high.
fn Vents.gush(edit self, column: Int, meters: F64, seconds: Int) {
  var discharges = List.filled(columns, Discharge {})
  discharges[column] = Discharge { water: 100_000, speed: meters / 0.35 }
  cells = List.filled(columns, Cell {})
  for _ in 0..seconds * ticks_per_second { @watch(discharges, cells) }
}

// Whether the only vent that has a record is the one at this column, with the visitor's words.
fn Vents.has_record_at(self, column: Int) -> Bool {
  @all.filter(vent => vent.record.age > 0) is [vent]
    and vent.first <= column <= vent.last
    and vent.words == "Mine"
}

table Shaft | column: Int {
  left      | 12
  middle    | 25
  right     | 38
}

type Turns = List<Shaft> where it.size <= 6
type Depth = Int where 1 <= it <= 9
type Shafts = List<(Shaft, Depth)> where 1 <= it.size <= 4

// A ditch from 10 to 40, with these shafts carved down from it in turn.
fn wide_vent(shafts: Shafts, edit rock: Rock) -> Vents {
  rock.trace(:throat, [(10, 0), (40, 0)])
  var vents = Vents(rock)
  for (shaft, depth) in shafts {
    rock.trace(:throat, [(shaft.column, 0), (shaft.column, depth)])
    vents.follow(rock)
  }

  _ = vents.give_words(0, "Mine")
  vents
}

fn Vents.wall_off_shafts(edit self, take rock: Rock) {
  for column in [18, 31] { rock.trace(:fill, [(column, 0), (column, 0)]) }
  @follow(rock)
}

test "however a mouth was carved, its record goes to the last of its open parts to erupt" (
  shafts: Shafts,
  eruptions: Turns,
  splashed: Shaft,
  plugged: Shaft?,
) {
  var rock = Rock(), vents = wide_vent(shafts, edit rock)
  for shaft in eruptions { vents.gush(shaft.column, 4.0, 1) }
  vents.gush(splashed.column, 2.0, 3)
  if plugged is some(shaft) { rock.trace(:fill, [(shaft.column, 0), (shaft.column, 0)]) }
  vents.wall_off_shafts(rock)
  if eruptions.last_where(shaft => shaft != plugged) is some(last) {
    expect vents.has_record_at(last.column)
  }
}

test "with no eruption in four minutes, a record goes with the spray, or else the deepest shaft" {
  var rock = Rock(), vents = wide_vent([(:left, 2), (:middle, 9), (:right, 2)], edit rock)
  (rest, meters, column) = each((235, 2.0, 12), (240, 2.0, 38), (240, 0.5, 25))
  vents.gush(12, 4.0, 1)
  vents.gush(12, 0.0, rest)
  vents.gush(38, meters, 1)
  vents.wall_off_shafts(rock)
  expect vents.has_record_at(column)
}

type Slant = Int where -12 <= it <= 12
type WallDepth = Int where 0 <= it <= 2

test "a throat that's yet to erupt keeps its record from a pond, whichever was carved first" (
  is_pond_first: Bool,
  is_pond_left: Bool,
  slant: Slant,
  wall: WallDepth,
) {
  side = if is_pond_left { -1 } else { 1 }
  pond = (Tool.chamber, [(30 + 12 * side, 0), (30, 0), (30, 0)])
  throat = (Tool.throat, [(30, 0), (30, 3), (30 + slant, 12)])
  var rock = Rock(), vents = Vents(rock)
  for (tool, path) in if is_pond_first { [pond, throat] } else { [throat, pond] } {
    rock.trace(tool, path)
    vents.follow(rock)
  }

  _ = vents.give_words(0, "Mine")
  vents.gush(30, 0.0, 1)
  rock.trace(:fill, [(30 + 6 * side, 0), (30 + 6 * side, wall)])
  vents.follow(rock)
  expect vents.has_record_at(30)
}

// The throat is at 97 degrees, and holds `standing` grams.
fn sampled(grams: Int, steam_grams: Int, speed: F64, standing: Size) -> (Activity, Int) {
  throat = Cell { water: standing, heat: 97 * (standing + 30_000) }
  sample = sample_of(Discharge { water: grams, steam: steam_grams, speed }, [throat])
  if sample.celsius != 97 { panic("the sample isn't as hot as the throat") }
  (sample.activity, sample.height)
}

test sampled {
  0, 0, 0.0, 250_000     => (:dry, 0)
  0, 0, 0.0, 250_001     => (:brimming, 0)
  1, 0, 0.1, 0           => (:brimming, 1)
  200_000, 0, 40.0, 0    => (:brimming, 1)
  200_001, 0, 40.0, 0    => (:spouting, 140)
  900_000, 0, 8.5, full  => (:brimming, 29)
  900_000, 0, 8.6, full  => (:spouting, 30)
  0, 1500, 40.0, 0       => (:dry, 0)
  0, 1501, 40.0, 0       => (:steaming, 0)
  0, 1667, 40.0, 0       => (:steaming, 140)
  9999, 2000, 40.0, full => (:steaming, 140)
  10_000, 2000, 40.0, 0  => (:spouting, 140)
}

test "a wide vent's sample adds up all its columns and all six ticks, and none of its neighbor's" {
  var rock = Rock()
  for (first, last) in [(10, 12), (14, 14)] { rock.trace(:throat, [(first, 0), (last, 0)]) }
  var vents = Vents(rock), cells = List.filled(columns, Cell {})
  cells[11] = Cell { water: full, heat: 80 * (full + 30_000) }

  // Together these are only just a jet, and one column is the fastest in one tick.
  (fast_column, fast_tick) = (each(10..13), each(0, 5))
  for tick in 0..12 {
    var discharges = List.filled(columns, Discharge {})
    if tick < 6 {
      for column in 10..13 {
        discharges[column] = Discharge { water: 11_200, speed: 10.0 }
      }
    }

    if tick == fast_tick { discharges[fast_column].speed = 20.0 }
    discharges[14] = Discharge { steam: 1000, speed: 40.0 }
    vents.watch(discharges, cells)
  }

  expect vents.all[0].record.samples == [
    Sample { activity: :spouting, height: 70, celsius: 80 },
    Sample { activity: :brimming, celsius: 80 },
  ]
  expect vents.all[1].record.samples == [Sample { activity: :steaming, height: 140 }; 2]
}

fn reread(kept: KeptVent) -> Vent? { bytes.try_decode<Vent>(bytes.encode(kept)) }

type Doing = water | steam | spray | calm | wisp | dry
type Spell = Int where 1 <= it <= 200
type Spells = List<(Doing, Spell)> where it.size <= 5

test "a vent that's kept between any two spells is named as one that wasn't" (spells: Spells) {
  set_time_limit(120s)
  var vents = lone_vent(), restored = lone_vent()
  for (doing, seconds) in spells {
    parts = [([water, steam, spray, calm, wisp, dry][Int(doing)], Int(seconds))]
    expect restored.play(parts) == vents.play(parts)
    restored = bytes.try_decode<Vents>(bytes.encode(restored)) else panic("it can be read")
    expect bytes.encode(restored) == bytes.encode(vents)
  }
}

test "a spouter whose jet has been forgotten is read back for as long as it keeps its name" {
  set_time_limit(120s)
  var vents = lone_vent()
  _ = vents.play([(water, 400)])
  while vents.all[0].character == :spouter {
    expect reread(vents.all[0].stand_in())?.name == "Tireless Spouter"
    _ = vents.play([(calm, 1)])
  }

  expect vents.all[0].record.age >= 520 * samples_per_second
}

test "a kept vent can't be given a character that its record hasn't earned" {
  var vents = lone_vent()
  _ = vents.play([(calm, 300)])
  var kept = vents.all[0].stand_in()
  (kept.character, kept.absence) = (each(Character.all), each(0, 599))
  kept.name = naming.name_for(kept.character, "", [])
  is_full_pool = kept.character is :hot_pool | :warm_pool | :cold_pool
  expect (reread(kept) is not none) == is_full_pool
}

test "a kept vent can't be given another character's name" {
  var kept = lone_vent().all[0].stand_in()
  kept.name = "Clockwork Geyser"
  expect reread(kept) is none
}

test "a kept vent's name has to begin with its words" {
  var vents = lone_vent()
  expect vents.give_words(0, "Mine")
  var kept = vents.all[0].stand_in()
  expect reread(kept) is some(vent) and (vent.words, vent.name) == ("Mine", "Mine Vent")
  kept.words = each("", "Yours")
  expect reread(kept) is none
}
