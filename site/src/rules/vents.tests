fn spans(vents: Vents) -> List<(Int, Int, Int)> {
  vents.all.map(vent => (vent.id, Int(vent.first), Int(vent.last)))
}

test "a vent keeps its identity as it's widened, merged and split" {
  var rock = Rock()
  rock.trace(:throat, [(0, 0), (0, 5)])
  rock.trace(:throat, [(4, 0), (5, 0)])
  var vents = Vents(rock)
  expect spans(vents) == [(0, 0, 0), (1, 4, 5)]
  expect vents.all.map(vent => vent.name) == ["New Vent", "Nameless Vent"]

  rock.trace(:throat, [(0, 0), (columns - 1, 0)])
  vents.follow(rock)
  expect spans(vents) == [(0, 0, columns - 1)]

  rock.trace(:fill, [(9, 0), (9, 0)])
  vents.follow(rock)
  expect spans(vents) == [(0, 0, 7), (2, 11, columns - 1)]
}

const water = Sample { activity: :spouting, height: 125, celsius: 99 }
const steam = Sample { ..water, activity: :steaming }
const calm = Sample { activity: :brimming, celsius: 70 }

fn lone_vent() -> Vents {
  var rock = Rock()
  rock.trace(:throat, [(0, 0), (0, 5)])
  Vents(rock)
}

// Has the vent show each sample for so many seconds, and returns the characters that it's given in
// that time, in order.
fn Vents.play(edit self, parts: [(Sample, Int)]) -> List<Character> {
  var given = List<Character>()
  for (sample, seconds) in parts {
    for _ in 0..seconds * samples_per_second {
      name = copy @all[0].name
      @all[0].record.add(sample)
      @rename()
      if @all[0].name != name { given.push(@all[0].character) }
    }
  }

  given
}

fn Vents.stays_a_geyser(edit self, parts: [(Sample, Int)]) -> Bool {
  @all[0].character.kind == :geyser and @play(parts).all(character => character.kind == :geyser)
}

type EruptionSeconds = Int where 1 <= it <= 180
type Eruptions = List<EruptionSeconds> where 1 <= it.size <= 5

test "a geyser's jet is endless only after 40 seconds, and twice its longest eruption" (
  eruptions: Eruptions,
  is_steam: Bool,
) {
  var vents = lone_vent()
  for seconds in eruptions { _ = vents.play([(water, seconds), (calm, 10)]) }
  limit = max(40, 2 * Int(eruptions.max() else 1))
  (jet, endless) = if is_steam { (steam, Character.loud_steam) } else { (water, Character.spouter) }
  expect vents.stays_a_geyser([(jet, limit - 1)])
  expect vents.play([(jet, 2)]).last() == endless
}

type Minutes = Int where 0 <= it <= 5

test "a jet of over three minutes makes no geyser, and earns a later jet no more time" (
  earlier_rests: List<Minutes>,
  extra: Minutes,
) {
  var vents = lone_vent()
  for rest in earlier_rests { _ = vents.play([(water, 5), (calm, 5 + rest * 60)]) }
  _ = vents.play([(steam, 181 + extra * 60)])
  expect vents.play([(calm, 30), (steam, 10)]).all(character => character.kind != :geyser)

  // That last jet was short, so when it stops it's the first eruption of a new geyser.
  expect vents.play([(calm, 10)]) == [:young_geyser]
  expect vents.play([(water, 41)]).last() == :spouter
}
