// Names a vent from its record. Nothing here can see the shape of the plumbing.
import ./record { Activity, Record, least_eruption_height, samples_per_second }

pub table Kind | label: Str {
  unknown      | "Being watched"
  geyser       | "Geyser"
  spouter      | "Perpetual spouter"
  steam_vent   | "Steam vent"
  pool         | "Quiet pool"
  hole         | "Dry hole"
}

pub table Character | kind: Kind  | noun: Str | epithets: [Str; 3] {
  unknown           | :unknown    | "Vent"    | ["New", "Nameless", "Untried"]
  young_geyser      | :geyser     | "Geyser"  | ["Surprise", "Newborn", "Upstart"]
  giant_geyser      | :geyser     | "Geyser"  | ["Giant", "Monarch", "Colossus"]
  quick_geyser      | :geyser     | "Geyser"  | ["Hiccup", "Chatterbox", "Eager"]
  steady_geyser     | :geyser     | "Geyser"  | ["Clockwork", "Faithful", "Metronome"]
  fitful_geyser     | :geyser     | "Geyser"  | ["Fitful", "Caprice", "Moody"]
  spouter           | :spouter    | "Spouter" | ["Tireless", "Endless", "Restless"]
  loud_steam        | :steam_vent | "Vent"    | ["Roaring", "Dragon", "Growler"]
  soft_steam        | :steam_vent | "Vent"    | ["Whisper", "Sighing", "Kettle"]
  hot_pool          | :pool       | "Pool"    | ["Sapphire", "Simmering", "Cauldron"]
  warm_pool         | :pool       | "Pool"    | ["Emerald", "Drowsy", "Gentle"]
  cold_pool         | :pool       | "Pool"    | ["Shiver", "Mirror", "Snowmelt"]
  ebbing_pool       | :pool       | "Pool"    | ["Ebbing", "Tidal", "Breathing"]
  hole              | :hole       | "Hole"    | ["Thirsty", "Echo", "Dusty"]
}

// A vent that isn't erupting is judged by this many of its latest seconds.
const watch_seconds = 20

// Until a vent has erupted twice, nobody knows how long to wait for it.
const guessed_interval = 50 * samples_per_second

pub fn character_of(record: Record) -> Character {
  // Nothing is called a geyser until a jet has been seen to stop within three minutes.
  claim if result.kind == :geyser {
    any eruption in record.eruptions {
      eruption.end + 10 < record.age and eruption.end - eruption.start <= 900
    }
  }

  // Nobody is told that a pool is quiet within twenty seconds of a jet.
  claim if result.kind == :pool {
    every k in max(record.samples.size - 100, 0)..record.samples.size {
      record.samples[k].height < 30
    }
  }

  if record.current_eruption() is some(jet) and record.seems_endless(jet) {
    return if share_of(record, :steaming) >= 50 { :loud_steam } else { :spouter }
  }

  if geyser_character(record) is some(geyser) { return geyser }
  if share_of(record, :steaming) >= 90 {
    return if highest_lately(record) >= 100 { :loud_steam } else { :soft_steam }
  }

  has_jetted = record.latest(watch_seconds).any(sample => sample.height >= least_eruption_height)
  if has_jetted { :unknown } else { quiet_character(record) }
}

// This is none if the vent has never finished an eruption, or has missed its turn by a long way.
fn geyser_character(record: Record) -> Character? {
  eruption = try record.last_finished_eruption()
  intervals = record.intervals()
  interval = intervals.last() else guessed_interval
  patience = max(2 * (intervals.max() else guessed_interval), watch_seconds * samples_per_second)
  if record.age - eruption.end > patience and record.current_eruption() is none { return none }

  if intervals.is_empty() { return :young_geyser }
  if eruption.length() > 16 * samples_per_second and eruption.height > 180 { return :giant_geyser }

  before = intervals.get(intervals.size - 2) else interval
  if (interval - before).abs() * 4 > interval { return :fitful_geyser }
  if interval < 16 * samples_per_second { :quick_geyser } else { :steady_geyser }
}

fn quiet_character(record: Record) -> Character {
  if share_of(record, :brimming) >= 75 {
    celsius = record.mean_celsius(watch_seconds)
    return if celsius >= 60 { :hot_pool } else if celsius >= 25 { :warm_pool } else { :cold_pool }
  }

  may_be_filling = record.age <= 2 * watch_seconds * samples_per_second
  if may_be_filling { return :unknown }
  if share_of(record, :steaming) >= 25 { return :soft_steam }
  if record.latest(60).any(sample => sample.activity == :brimming) { :ebbing_pool } else { :hole }
}

// The percentage of a whole watch that was spent this way.
fn share_of(record: Record, activity: Activity) -> Int {
  matching = record.latest(watch_seconds).count(sample => sample.activity == activity)
  matching * 100 / (watch_seconds * samples_per_second)
}

fn highest_lately(record: Record) -> Int {
  record.latest(watch_seconds).map(sample => sample.height).max() else 0
}

// The first name for this character that no other vent has.
pub fn name_for(character: Character, taken: [Text]) -> Text {
  claim not taken.has(result)

  var round = 1
  loop {
    for epithet in character.epithets {
      name = "{epithet} {character.noun}" + (if round == 1 { "" } else { " {round}" })
      if not taken.has(name) { return name }
    }

    round += 1
  }
}

// The evidence for a name, in a few words.
pub fn evidence(record: Record) -> Text {
  kind = character_of(record).kind
  match kind {
    :geyser => {
      meters = (record.last_finished_eruption()?.height else 0) / 10
      interval = record.intervals().last() else return "{kind.label}, {meters} m, seen once"
      "{kind.label}, {meters} m, every {interval / samples_per_second} s"
    }
    :spouter => "{kind.label}, {highest_lately(record) / 10} m"
    :steam_vent | :pool => "{kind.label}, {record.mean_celsius(watch_seconds)} °C"
    :unknown | :hole => kind.label
  }
}
