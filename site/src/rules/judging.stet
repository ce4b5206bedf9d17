// Judges a vent's character from its record. Nothing here can see the shape of the plumbing.
import ./characters { Character }
import ./history {
  earns, has_poured, has_sprayed, is_geyser, is_jet, is_true_to_outflow, lately, spent,
}
import ./record {
  Eruption, Record, Sample, intervals_of, least_spray_height, longest_cycle, longest_pause,
  samples_per_second, watch_seconds,
}

// Until a vent has erupted twice, nobody knows how long to wait for it.
const guessed_interval = 50 * samples_per_second

// The lines between characters. A share is a percentage of the time.
const steady_steam_share = 90
const steamy_spray_share = 50
const soft_steam_share = 25
const pool_share = 75
const hot_celsius = 60
const warm_celsius = 25
const ebb_seconds = 60
const spray_seconds = 40
const quick_interval = 16 * samples_per_second

// Steam is loud once it's thrown this many decimeters, which takes nearly 30 meters a second. A low
// plume can count as a jet, and would hardly be said to roar. It's a steam vent either way.
const loud_steam_height = 100

// A vent that's no further than this past a line is only hovering about it.
const celsius_margin = 2
const share_margin = 5
pub const spray_margin = 2

// How a vent looks just now. Its name is slower to change, as `keeps` decides.
pub fn character_of(record: Record) -> Character {
  claim (result.kind == :geyser) == is_geyser(record.eruptions, record.seen)
  claim if not record.has_endless_jet() { earns(result, record.seen) }
  claim is_true_to_outflow(result.kind, record.seen)

  // Nothing is called a geyser until a jet has been seen to stop within three minutes.
  claim if result.kind == :geyser {
    any eruption in record.eruptions {
      eruption.end + 10 < record.age and eruption.end - eruption.start <= 900
    }
  }

  // Nobody is told that a pool is quiet within twenty seconds of a jet.
  claim if result.kind == :pool { not lately(record.seen, 20).any(is_jet) }

  if record.has_endless_jet() {
    return if record.is_jet_steam { :loud_steam } else { :spouter }
  }

  if geyser_character(record) is some(geyser) { return geyser }
  has_spray = is_spraying(record.samples)
  steam_share = if has_spray { steamy_spray_share } else { steady_steam_share }
  if record.share_of(:steaming) >= steam_share {
    return if record.highest_lately() >= loud_steam_height { :loud_steam } else { :soft_steam }
  }

  if has_spray { return :spouter }
  if record.has_jetted() { :unknown } else { quiet_character(record) }
}

// This is none if the vent has never finished an eruption, or has missed its turn by a long way.
fn geyser_character(record: Record) -> Character? {
  eruption = try record.last_finished_eruption()
  is_overdue = record.age - eruption.end > patience_after(eruption, record)
  if is_overdue and record.current_eruption() is none { return none }

  intervals = intervals_of(record.eruptions)
  interval = intervals.last() else return :young_geyser
  if is_giant(eruption) { return :giant_geyser }
  before = intervals.get(intervals.size - 2) else interval
  if is_uneven(before, interval) { return :fitful_geyser }
  if interval < quick_interval { :quick_geyser } else { :steady_geyser }
}

// A geyser is waited for twice the longest of its last five intervals. If it erupts in bursts,
// those may all be short, so it's also allowed the rest that it took earlier in the cycle.
fn patience_after(last: Eruption, record: Record) -> Int {
  intervals = intervals_of(record.eruptions)
  usual = intervals[max(intervals.size - 5, 0)..].max() else guessed_interval
  cycle = record.eruptions.find_where(eruption => last.start - eruption.start <= longest_cycle)
    else intervals.size
  rest = intervals[cycle..].max() else 0
  max(max(2 * usual, rest), watch_seconds * samples_per_second)
}

// `margin` raises the line by that many seconds and meters.
fn is_giant(eruption: Eruption, margin: Int = 0) -> Bool {
  eruption.length() > (16 + margin) * samples_per_second and eruption.height > (18 + margin) * 10
}

// `margin` raises the line by that percentage of the interval.
fn is_uneven(before: Int, interval: Int, margin: Int = 0) -> Bool {
  (interval - before).abs() * 100 > (25 + margin) * interval
}

fn quiet_character(record: Record) -> Character {
  if record.share_of(:brimming) >= pool_share {
    celsius = record.mean_celsius(watch_seconds)
    if celsius >= hot_celsius { return :hot_pool }
    return if celsius >= warm_celsius { :warm_pool } else { :cold_pool }
  }

  may_be_filling = record.age <= 2 * watch_seconds * samples_per_second
  if may_be_filling { return :unknown }
  if record.share_of(:steaming) >= soft_steam_share { return :soft_steam }
  if has_had_water(record.samples) { :ebbing_pool } else { :hole }
}

// Whether a vent keeps the character that it has `held`, though it's now `seen` to have another.
// `absence` is how many samples ago it last had, or nearly had, the one that it holds.
pub fn keeps(held: Character, seen: Character, absence: Int, record: Record) -> Bool {
  claim if result { (held.kind == :geyser) == (seen.kind == :geyser) }

  // The record is already slow to change its mind about an endless jet.
  if record.has_endless_jet() { return false }

  // A new vent is still filling and warming, so its name follows it closely.
  if record.age <= longest_cycle { return false }
  if seen.kind == :geyser { return suits_geyser(held, record) }
  if is_refuted(held, record) { return false }

  // Whatever a cycle has shown once, it shows again before this runs out.
  absence < longest_cycle or nearly_suits(held, record, degrees: celsius_margin)
}

// Whether a character has to go at once, from a vent that's neither a geyser nor an endless jet.
// Only livelier behavior refutes one, so that two can't refute each other by turns.
fn is_refuted(held: Character, record: Record) -> Bool {
  has_spray = is_spraying(record.samples)
  is_lively = has_spray or record.has_jetted() or record.share_of(:steaming) >= steady_steam_share
  match held.kind {
    :unknown | :geyser => true
    :spouter => false
    :steam_vent => (held == :soft_steam and record.has_jetted())
      or (has_spray and not nearly_suits(:soft_steam, record))
    :pool => is_lively
    :hole => is_lively or record.share_of(:brimming) >= pool_share or has_risen(record.samples)
  }
}

// Whether a vent is within a margin of having this character, give or take so many degrees. That's
// only ever so of a pool, a hole, a spouter or soft steam. For geysers there's `suits_geyser`.
pub fn nearly_suits(held: Character, record: Record, degrees: Int = 0) -> Bool {
  claim if result and (held != :hole or record.age > 200) { earns(held, record.seen) }

  (brimming, steaming) = (record.share_of(:brimming), record.share_of(:steaming))
  celsius = record.mean_celsius(watch_seconds)
  (low, high) = (celsius - degrees, celsius + degrees)
  may_be_full = brimming >= pool_share - share_margin
  may_be_calm = steaming < soft_steam_share + share_margin
  match held {
    :hot_pool => may_be_full and high >= hot_celsius
    :warm_pool => may_be_full and high >= warm_celsius and low < hot_celsius
    :cold_pool => may_be_full and low < warm_celsius
    :spouter => is_spraying(record.samples, margin: spray_margin)
      and steaming < steamy_spray_share + share_margin
    :soft_steam => steaming >= soft_steam_share - share_margin
    :ebbing_pool =>
      may_be_calm and brimming < pool_share + share_margin and has_had_water(record.samples)
    :hole => may_be_calm and record.share_of(:brimming, seconds: ebb_seconds) < share_margin
    else => false
  }
}

// Whether any eruption of the last cycle came within a margin of this character. A geyser that's
// slower than that is judged by its latest.
fn suits_geyser(held: Character, record: Record) -> Bool {
  latest = record.last_finished_eruption() else return false
  finished = record.eruptions.filter(eruption => {
    since_finishing = record.age - eruption.end - longest_pause
    eruption == latest or 0 < since_finishing <= longest_cycle
  })

  if held == :giant_geyser {
    return finished.any(eruption => is_giant(eruption, margin: -1))
  }

  if finished.all(eruption => is_giant(eruption, margin: 1)) { return false }

  intervals = intervals_of(record.eruptions)
  for k in reverse 1..intervals.size {
    if suits_rhythm(held, intervals[k - 1], intervals[k]) { return true }
    if record.age - record.eruptions[k].start > longest_cycle { break }
  }

  false
}

fn suits_rhythm(held: Character, before: Int, interval: Int) -> Bool {
  may_be_even = not is_uneven(before, interval, margin: 10)
  match held {
    :fitful_geyser => is_uneven(before, interval, margin: -5)
    :quick_geyser => may_be_even and interval < quick_interval + samples_per_second
    :steady_geyser => may_be_even and interval >= quick_interval - samples_per_second
    else => false
  }
}

// Whether these samples end in unbroken spray. `margin` lowers the line by that many decimeters.
pub fn is_spraying(samples: [Sample], margin: Int = 0) -> Bool {
  claim result == has_sprayed(samples, 10 - margin)

  first = samples.size - spray_seconds * samples_per_second
  first >= 0 and samples[first..].all(sample => sample.height >= least_spray_height - margin)
}

// Whether water has stood in the mouth, or anything has risen from it, in their last minute.
pub fn has_had_water(samples: [Sample]) -> Bool {
  claim result == (spent(samples, :brimming, 60) > 0 or has_poured(samples))

  last_minute(samples).any(sample => sample.activity == :brimming) or has_risen(samples)
}

fn has_risen(samples: [Sample]) -> Bool { last_minute(samples).any(sample => sample.height > 0) }

fn last_minute(samples: [Sample]) -> [Sample] {
  samples[max(samples.size - ebb_seconds * samples_per_second, 0)..]
}
