import random { Rng }
import ../../helpers/samples { calm, dry, spray, steam, water, wisp }

fn Vents.stays_a_geyser(edit self, parts: [(Sample, Int)]) -> Bool {
  @all[0].character.kind == :geyser and @play(parts).all(character => character.kind == :geyser)
}

type EruptionSeconds = Int where 1 <= it <= 180
type Eruptions = List<EruptionSeconds> where 1 <= it.size <= 5

test "a geyser's jet is endless only after 40 seconds, and twice its longest eruption" (
  eruptions: Eruptions,
  is_steam: Bool,
) {
  var vents = lone_vent()
  for seconds in eruptions { _ = vents.play([(water, seconds), (calm, 10)]) }
  limit = max(40, 2 * Int(eruptions.max() else 1))
  (jet, endless) = if is_steam { (steam, Character.loud_steam) } else { (water, Character.spouter) }
  expect vents.stays_a_geyser([(jet, limit - 1)])
  expect vents.play([(jet, 2)]).last() == endless
}

type Minutes = Int where 0 <= it <= 5

test "a jet of over three minutes makes no geyser, and earns a later jet no more time" (
  earlier_rests: List<Minutes>,
  extra: Minutes,
) {
  var vents = lone_vent()
  for rest in earlier_rests { _ = vents.play([(water, 5), (calm, 5 + rest * 60)]) }
  _ = vents.play([(steam, 181 + extra * 60)])
  expect vents.play([(calm, 30), (steam, 10)]).all(character => character.kind != :geyser)

  // That last jet was short, so when it stops it's the first eruption of a new geyser.
  expect vents.play([(calm, 10)]) == [:young_geyser]
  expect vents.play([(water, 41)]).last() == :spouter
}

type RestSeconds = Int where 3 <= it <= 400

test "whatever went before, a vent begins afresh just when it has rested four minutes" (
  earlier: List<(EruptionSeconds, RestSeconds)>,
  rest: RestSeconds,
) {
  set_time_limit(120s)
  var vents = lone_vent()
  for (seconds, pause) in earlier { _ = vents.play([(water, seconds), (calm, pause)]) }
  _ = vents.play([(water, 5), (calm, rest)])
  if rest >= 240 { expect vents.all[0].character.kind == :pool }
  _ = vents.play([(water, 5)])
  expect (vents.all[0].character.kind == :geyser) == (rest < 240)
  _ = vents.play([(calm, 3)])
  expect (vents.all[0].character == :young_geyser) == (rest >= 240)
}

// Parts that last for `seconds` in all. Many of their figures are at or beside a line between
// names.
fn draw_parts(edit rng: Rng, seconds: Int, heights: [Int]) -> List<(Sample, Int)> {
  longest = [4, 15, 50, 120][rng.below(4)]
  var parts = List<(Sample, Int)>(), left = seconds
  while left > 0 {
    sample = Sample {
      activity: [Activity.dry, :brimming, :brimming, :steaming][rng.below(4)],
      height: heights[rng.below(heights.size)],
      celsius: [10, 24, 25, 40, 59, 60, 97][rng.below(7)],
    }

    length = min(1 + rng.below(if rng.below(20) == 0 { 120 } else { longest }), left)
    parts.push((sample, length))
    left -= length
  }

  parts
}

// The seconds that a geyser's own rules may add to its renaming, once its jet never stops or never
// comes. After the wait for a missing jet, the vent still has to be seen through a cycle.
fn Vents.grace(self, has_jet: Bool) -> Int {
  eruptions = @all[0].record.eruptions
  spans = if has_jet {
    eruptions.map(eruption => eruption.length())
  } else {
    record.intervals_of(eruptions)
  }

  2 * (spans.max() else 0).ceil_div(samples_per_second) + (if has_jet { 2 } else { 120 })
}

const mixes_of_heights: List<List<Int>> = [
  [0],
  [0, 29],
  [0, 0, 29, 30, 180, 210],
  [30, 210],
  [0, 0, 1],
  [7, 9, 10, 10, 29],
  [10, 29],
]

fn draw_heights(edit rng: Rng) -> List<Int> { mixes_of_heights[rng.below(mixes_of_heights.size)] }

test "whatever went before, four minutes of any short cycle settle the name" (seed: u64) {
  var rng = random.new(seed), vents = lone_vent()
  (heights_before, heights) = (draw_heights(edit rng), draw_heights(edit rng))
  _ = vents.play(draw_parts(edit rng, rng.below(400), heights_before) + [(calm, 2)])

  period = [1 + rng.below(120), 120 - rng.below(20)][rng.below(2)]
  cycle = draw_parts(edit rng, period, heights)
    .flat_map(((sample, seconds)) => List.filled(seconds, sample))
  seconds = List.filled_by(max(720, vents.grace(false) + 120), k => (cycle[k % period], 1))

  // A geyser's rhythm begins with the first of its eruptions that's seen whole.
  is_jet = seconds.map(part => part.0.height >= 30)
  start = List
    .filled_by(period, k => k + 2)
    .first_where(k => is_jet[k] and not is_jet[k - 1] and not is_jet[k - 2])
  settled = if start is some(k) { k + 241 } else { max(240, vents.grace(is_jet.has(true))) }
  _ = vents.play(seconds[..settled])
  expect vents.all[0].character != :unknown
  expect vents.play(seconds[settled..]) == []
}

test "an endless jet is named for what it mostly is, whatever it was before" {
  period = each(20, 50, 71, 80, 90, 120)
  (most, least, right) =
    each((steam, water, Character.loud_steam), (water, steam, Character.spouter))
  longer = (period * 54).ceil_div(100)
  var vents = lone_vent()
  _ = vents.play([(least, each(0, 200))])
  seconds = List.filled_by(480, k => (if k % period < period - longer { least } else { most }, 1))
  _ = vents.play(seconds[..180])
  expect vents.all[0].character == right and vents.play(seconds[180..]) == []
}

test "a jet that's slow to be called endless isn't named for its last few seconds" {
  var vents = lone_vent()
  _ = vents.play([(water, 130), (calm, 5), (water, 1)])
  expect vents.play(repeated([(water, 25), (steam, 13)], 480)) == [:spouter]
}

fn repeated(cycle: [(Sample, Int)], seconds: Int) -> List<(Sample, Int)> {
  List.filled_by(seconds / cycle.sum(part => part.1) * cycle.size, k => cycle[k % cycle.size])
}

// Whether a vent keeps one name as it spends five minutes in each of two cycles by turns.
fn rides_out(one: [(Sample, Int)], other: [(Sample, Int)]) -> Bool {
  var vents = lone_vent()
  _ = vents.play(repeated(one, 300))
  vents.play(repeated(other, 300) + repeated(one, 300)).is_empty()
}

test "a vent that drifts slowly to and fro across a line keeps its name" {
  (tall, short) = (Sample { ..water, height: 183 }, Sample { ..water, height: 178 })
  sides: List<(List<(Sample, Int)>, List<(Sample, Int)>)> = [
    ([(Sample { ..calm, celsius: 24 }, 1)], [(Sample { ..calm, celsius: 26 }, 1)]),
    ([(Sample { ..calm, celsius: 59 }, 1)], [(Sample { ..calm, celsius: 61 }, 1)]),
    ([(calm, 14), (dry, 6)], [(calm, 15), (dry, 5)]),
    ([(calm, 14), (wisp, 6)], [(calm, 15), (wisp, 5)]),
    ([(dry, 16), (wisp, 4)], [(dry, 15), (wisp, 5)]),
    ([(steam, 25), (water, 24)], [(steam, 24), (water, 25)]),
    ([(water, 5), (calm, 10)], [(water, 5), (calm, 11)]),
    ([(tall, 20), (calm, 10)], [(short, 20), (calm, 10)]),
    (
      [(water, 5), (calm, 26), (water, 5), (calm, 33)],
      [(water, 5), (calm, 23), (water, 5), (calm, 33)],
    ),
  ]

  (one, other) = sides[each(0..sides.size)]
  expect rides_out(one, other) and rides_out(other, one)
}

// This only holds one way, since an ebbing pool that's quite dry for five minutes has changed.
expect rides_out([(dry, 1)], [(dry, 49), (calm, 1)])

// So does this, since a pool is renamed once its spray has been a meter high for 40 seconds.
expect rides_out([(Sample { ..spray, height: 10 }, 1)], [(Sample { ..spray, height: 8 }, 1)])

const steady_ways: List<(List<(Sample, Int)>, Character)> = [
  ([(water, 1)], :spouter),
  ([(spray, 1)], :spouter),
  ([(steam, 1)], :loud_steam),
  ([(wisp, 1)], :soft_steam),
  ([(Sample { ..calm, celsius: 63 }, 1)], :hot_pool),
  ([(Sample { ..calm, celsius: 57 }, 1)], :warm_pool),
  ([(Sample { ..calm, celsius: 28 }, 1)], :warm_pool),
  ([(Sample { ..calm, celsius: 22 }, 1)], :cold_pool),
  ([(calm, 6), (dry, 4)], :ebbing_pool),
  ([(dry, 1)], :hole),
]

test "a lasting change earns its name within three minutes" {
  (before, _) = steady_ways[each(0..steady_ways.size)]
  (after, earned) = steady_ways[each(0..steady_ways.size)]
  var vents = lone_vent()
  _ = vents.play(repeated(before, 200) + repeated(after, 180))
  expect vents.all[0].character == earned
}

const rhythms: List<(List<(Sample, Int)>, Character)> = [
  ([(water, 5), (calm, 9)], :quick_geyser),
  ([(water, 5), (calm, 13)], :steady_geyser),
  ([(water, 5), (calm, 15), (water, 5), (calm, 30)], :fitful_geyser),
  ([(Sample { ..water, height: 200 }, 18), (calm, 12)], :giant_geyser),
]

test "a geyser that changes its rhythm for good is renamed too" {
  (before, _) = rhythms[each(0..rhythms.size)]
  (after, earned) = rhythms[each(0..rhythms.size)]
  var vents = lone_vent()
  _ = vents.play(repeated(before, 200) + repeated(after, 240))
  expect vents.all[0].character == earned
}

// The characters that a vent is given in 20 seconds of something new.
fn soon_after(before: Sample, seconds: Int, after: Sample) -> List<Character> {
  var vents = lone_vent()
  _ = vents.play([(before, seconds)])
  vents.play([(after, 20)])
}

test soon_after {
  dry, 200, Sample { ..calm, celsius: 10 }  => [:cold_pool]
  dry, 200, Sample { ..calm, height: 1 }    => [:ebbing_pool]
  dry, 200, wisp                            => [:soft_steam]
  dry, 200, water                           => [:unknown]
  calm, 200, wisp                           => [:soft_steam]
  wisp, 200, Sample { ..water, height: 50 } => [:unknown]
  wisp, 200, steam                          => [:loud_steam]
  wisp, 200, calm                           => []
  calm, 200, Sample { ..calm, celsius: 40 } => []
  calm, 110, Sample { ..calm, celsius: 40 } => [:warm_pool]
  calm, 115, Sample { ..calm, celsius: 40 } => []
  calm, 60, Sample { ..calm, celsius: 40 }  => [:warm_pool]
}

test "a geyser that erupts in bursts is remembered through its long jet and its long rest" {
  cycle = [(water, 45)] + repeated([(calm, 3), (water, 1)], 32) + [(calm, 43)]
  var vents = lone_vent()
  _ = vents.play(repeated(cycle, 240))
  expect vents.all[0].character.kind == :geyser and vents.play(repeated(cycle, 360)) == []
}

test "a geyser that falls quiet is waited for twice as long as its last five intervals" {
  (eruptions, wait) = each((0, 100), (5, 140), (6, 40))
  var vents = lone_vent()
  _ = vents.play([(calm, 200), (water, 5)])
  for k in 0..eruptions {
    _ = vents.play([(calm, if k == 0 { 65 } else { 15 }), (water, 5)])
  }

  _ = vents.play([(calm, 2)])
  expect vents.stays_a_geyser([(calm, wait - 3)])
  expect vents.play([(calm, 1)]) == [:hot_pool]
}

test "a new vent doesn't take the name of one on either side" {
  var rock = Rock(), vents = Vents(rock)
  for column in [50, 10, 90, 30] {
    rock.trace(:throat, [(column, 0), (column, 1)])
    vents.follow(rock)
  }

  expect vents.all.map(vent => vent.name)
    == ["Nameless Vent", "New Vent 2", "New Vent", "Untried Vent"]
}

fn three_vents() -> Vents {
  var rock = Rock()
  for column in [10, 20, 30] { rock.trace(:throat, [(column, 0), (column, 1)]) }
  Vents(rock)
}

fn names(vents: Vents) -> List<Text> { vents.all.map(vent => vent.name) }

test "words stay as the noun follows the vent, until they're taken off" {
  var vents = lone_vent()
  expect vents.give_words(0, "Mabel's") and names(vents) == ["Mabel's Vent"]
  for (parts, noun) in [
    ([(dry, 60), (dry, 1)], "Hole"),
    ([(calm, 30), (calm, 1)], "Pool"),
    ([(water, 5), (calm, 5)], "Geyser"),
    ([(water, 60), (water, 1)], "Spouter"),
    ([(steam, 180), (steam, 1)], "Vent"),
  ] {
    _ = vents.play(parts)
    expect names(vents) == ["Mabel's {noun}"]
  }

  expect vents.give_words(0, "") and names(vents) == ["Roaring Vent"]
}

test "the words that a vent already has are no change, and nor are any for a vent that has gone" {
  var vents = three_vents()
  expect vents.give_words(0, "Mine")
  expect not vents.give_words(0, "Mine") and not vents.give_words(1, "")
  expect not vents.give_words(3, "Other")
  expect names(vents) == ["Mine Vent", "Nameless Vent", "Untried Vent"]
}

test "a name that another vent has is given with a number, until its character changes" {
  var vents = three_vents()
  for id in [2, 0, 1] { expect vents.give_words(id, "Twin") }
  expect names(vents) == ["Twin Vent 2", "Twin Vent 3", "Twin Vent"]
  _ = vents.play([(calm, 30)])
  expect names(vents) == ["Twin Pool", "Twin Vent 3", "Twin Vent"]
}

test "the visitor and the rangers never take each other's names" {
  var vents = three_vents()
  expect vents.give_words(1, "New") and vents.give_words(2, "Nameless")
  expect names(vents) == ["New Vent", "New Vent 2", "Nameless Vent"]
  expect vents.give_words(1, "")
  expect names(vents) == ["New Vent", "Untried Vent", "Nameless Vent"]
}
