import ../helpers/samples { calm, dry, record_of, water }
import ./record { Sample, samples_kept }
import ./shelf

const least_spray = Sample { activity: :brimming, height: 10, celsius: 99 }

fn judge(parts: [(Sample, Int)]) -> Character { character_of(record_of(parts)) }

test judge {
  []                                     => :unknown
  [(calm, 10)]                           => :unknown
  [(calm, 20)]                           => :hot_pool
  [(Sample { ..calm, celsius: 40 }, 20)] => :warm_pool
  [(Sample { ..calm, celsius: 12 }, 20)] => :cold_pool
  [(Sample { ..calm, celsius: 12 }, 10), (calm, 10)] => :warm_pool
  [(Sample { activity: :steaming, height: 100 }, 19), (Sample { activity: :steaming }, 1)] => :loud_steam
  [(dry, 30)]                            => :unknown
  [(dry, 50)]                            => :hole
  [(Sample { activity: :steaming }, 20)] => :soft_steam
  [(water, 3), (Sample { activity: :steaming, height: 200 }, 20)] => :loud_steam
  [(calm, 20), (water, 5)]               => :unknown
  [(water, 5), (calm, 20), (Sample { activity: :steaming, height: 200 }, 25)] => :steady_geyser
  [(calm, 40), (dry, 10)]                => :ebbing_pool
  [(dry, 40), (Sample { activity: :steaming }, 10)] => :soft_steam
  [(water, 180), (calm, 20)]             => :young_geyser
  [(water, 181), (calm, 20)]             => :hot_pool
  [(water, 100), (calm, 1), (water, 100), (calm, 20)] => :hot_pool
  [(water, 170), (calm, 9), (water, 170), (calm, 9), (water, 190), (calm, 9), (water, 339)] => :fitful_geyser
  [(water, 170), (calm, 9), (water, 170), (calm, 9), (water, 190), (calm, 9), (water, 341)] => :spouter
  [(least_spray, 39)]                    => :hot_pool
  [(least_spray, 40)]                    => :spouter
  [(Sample { ..least_spray, height: 9 }, 200)] => :hot_pool
  [(least_spray, 100), (calm, 1), (least_spray, 39)] => :hot_pool
  [(least_spray, 31), (Sample { ..least_spray, activity: :steaming }, 9)] => :spouter
  [(least_spray, 30), (Sample { ..least_spray, activity: :steaming }, 10)] => :soft_steam
  [(least_spray, 200), (water, 5)]       => :spouter
  [(water, 5), (least_spray, 60)]        => :young_geyser
  [(Sample { activity: :steaming, height: 1 }, 1), (dry, 59)] => :ebbing_pool
  [(Sample { activity: :steaming, height: 1 }, 1), (dry, 60)] => :hole
  [(water, 45)]                          => :spouter
  [(water, 5), (calm, 20)]               => :young_geyser
  [(water, 5), (calm, 1), (water, 5), (calm, 20)] => :young_geyser
  [(water, 5), (calm, 20), (water, 5), (calm, 21), (water, 1)] => :steady_geyser
  [(water, 5), (calm, 20), (water, 5), (calm, 45), (water, 1)] => :fitful_geyser
  [(water, 3), (calm, 8), (water, 3), (calm, 8)] => :quick_geyser
  [(water, 5), (calm, 40), (Sample { ..water, height: 200 }, 20), (calm, 5)] => :giant_geyser
  [(water, 5), (calm, 20), (water, 5), (calm, 60)] => :hot_pool
  [(water, 5), (calm, 239), (water, 5), (calm, 239)] => :steady_geyser
  [(water, 5), (calm, 239), (water, 5), (calm, 240)] => :hot_pool
  [(water, 5), (calm, 240), (water, 5), (calm, 20)] => :young_geyser
  [(water, 5), (calm, 300), (water, 5), (calm, 300)] => :hot_pool
  [(water, 170), (calm, 9), (water, 190), (calm, 200), (water, 1)] => :steady_geyser
}

test "the evidence gives the height and the interval, or the temperature" {
  expect evidence(:geyser, record_of([(water, 5), (calm, 20)])) == "Geyser, 12 m, seen once"
  expect evidence(:geyser, record_of([(water, 5), (calm, 20), (water, 5)]))
    == "Geyser, 12 m, every 25 s"
  expect evidence(:geyser, record_of([
    (water, 5),
    (calm, 20),
    (Sample { ..water, height: 70 }, 5),
    (calm, 35),
    (water, 1),
  ])) == "Geyser, 7 m, every 40 s"
  expect evidence(:spouter, record_of([(water, 50), (Sample { ..water, height: 40 }, 5)]))
    == "Perpetual spouter, 12 m"
  expect evidence(:spouter, record_of([(water, 50)])) == "Perpetual spouter, 12 m"
  expect evidence(:spouter, record_of([(water, 200), (calm, 30)])) == "Perpetual spouter, stopped"
  expect evidence(:pool, record_of([(calm, 30)])) == "Quiet pool, 70 °C"
  expect evidence(:steam_vent, record_of([(calm, 30), (water, 5)])) == "Steam vent, 77 °C"
  expect evidence(:hole, Record()) == "Dry hole"
  expect evidence(:unknown, Record()) == "Being watched"
}

test "names are numbered once they run out" {
  var names = List<Text>()
  for _ in 0..4 { names.push(name_for(:loud_steam, "", names)) }
  expect names == ["Roaring Vent", "Dragon Vent", "Growler Vent", "Roaring Vent 2"]
}

test "a visitor's words are followed by the rangers' noun" {
  names = Character.all.map(character => name_for(character, "My", []))
  expect Set.of(names)
    == Set.of(["Vent", "Geyser", "Spouter", "Pool", "Hole"].map(noun => "My {noun}"))
}

test words_from {
  ""             => ""
  " \t\u{3000}"  => ""
  " Old puff 3 " => "Old puff 3"
  "\u{a0}a  b\n" => "a  b"
}

test "words have up to 24 characters, which are counted as a title's are" {
  character = each("x", "é", "e\u{301}", "🇮🇸")
  typed = " {character.repeat(24)} "
  expect words_from(typed) == character.repeat(24) and words_from(typed) == shelf.title_from(typed)
  expect words_from(character.repeat(25)) is none
}

test "a record doesn't grow without limit" {
  record = record_of(List.filled_by(100, k => (if k % 2 == 0 { water } else { calm }, 5)))
  expect record.samples.size == samples_kept and record.eruptions.size == 25
  slow = record_of(List.filled_by(20, k => if k % 2 == 0 { (water, 5) } else { (calm, 95) }))
  expect slow.eruptions.size == 6
}

type Seconds = Int where 1 <= it <= 30

// A jet that has only just begun may turn out to be a geyser's, a spouter's or a steam vent's.
test "only a recent jet leaves an old vent undecided" (parts: List<(Activity, Bool, Seconds)>) {
  later = parts.map(
    ((activity, has_jet, seconds)) => (
      Sample { activity, height: if has_jet { 90 } else { 0 } },
      Int(seconds),
    )
  )
  record = record_of([(calm, 60)] + later)
  expect character_of(record) != :unknown or record.latest(20).any(sample => sample.height > 0)
}

table Rise   | height: Int {
  trickle    | 7
  low_spray  | 8
  high_spray | 29
  eruption   | 30
}

test "a steam vent or a spouter has stopped just when 20 seconds have shown nothing of it" (
  parts: List<(Activity, Rise, Seconds)>,
) {
  var record = record_of([(calm, 20)]), since_spray = 20, since_jet = 20, since_steam = 20
  for (activity, rise, seconds) in parts {
    for _ in 0..seconds {
      for _ in 0..5 { record.add(Sample { activity, height: rise.height }) }
      since_spray = if rise == :trickle { since_spray + 1 } else { 0 }
      since_jet = if rise == :eruption { 0 } else { since_jet + 1 }
      since_steam = if activity == :steaming { 0 } else { since_steam + 1 }
      expect (evidence(:spouter, record) == "Perpetual spouter, stopped") == (since_spray >= 20)
      expect evidence(:steam_vent, record)
        == if min(since_jet, since_steam) >= 20 {
          "Steam vent, stopped"
        } else {
          "Steam vent, {record.mean_celsius(20)} °C"
        }
    }
  }
}

test "no two characters share an epithet, so a name tells which one a vent has" {
  epithets = Character.all.flat_map(character => character.epithets.map(word => Text(word)))
  expect Set.of(epithets).size == 3 * Character.all.size
}
