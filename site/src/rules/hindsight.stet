// Checks a kept vent's character against its record. Nobody saw that being earned in this visit, so
// this looks back through the samples for it.
import ./characters { Character }
import ./history {
  earns, ends_in_endless_jet, has_long_jet, is_geyser, is_jet, is_whole_jet, lately, passes_for,
  spent,
}
import ./judging
import ./naming
import ./record {
  Activity, Eruption, Record, Sample, least_eruption_height, longest_cycle, longest_pause,
  samples_per_second, watch_seconds,
}

// These are the figures of `suits` and of history.stet, which the code below is proved to match.
// They aren't judging.stet's constants, even where they're equal, since those only say where
// today's program draws its lines. If these moved with them, parks that were already kept could be
// refused. A share is a percentage of the time.

// At these shares, a pool or a hole has lost its name to steam, and a hole to standing water.
const refuting_steam_share = 90
const refuting_water_share = 75

// What each character has to have shown. Most are a line between two, with its margin for hovering.
const loud_steam_share = 90
const steamy_spray_share = 50
const spouter_steam_limit = 55
const soft_steam_share = 20
const calm_steam_limit = 30
const pool_share = 70
const ebbing_water_limit = 80
const steam_jet_share = 47
const water_jet_limit = 53

// How many decimeters a spouter's spray may have sunk below a meter.
const spray_margin = 2

// A hole has held water for fewer samples than this in a minute, which is five percent of it.
const hole_water_samples = 3 * samples_per_second

// A new vent may be filling for 40 seconds, and a jet earns no name until it has played that long.
const filling_samples = 40 * samples_per_second
const short_jet_samples = 40 * samples_per_second

// What `Vent` claims of a character that it last showed `absence` samples ago.
pub spec fn suits(character: Character, absence: Int, record: Record) -> Bool {
  seen = record.seen
  (character.kind == :geyser) == is_geyser(record.eruptions, seen)
    and 0 <= absence <= record.age
    and earns(character, seen[..record.age - if absence < 600 { absence } else { 0 }])
    and (if ends_in_endless_jet(record.eruptions, seen) {
      character == (if record.is_jet_steam { :loud_steam } else { :spouter })
        and earns(character, seen)
    })
    and (if character.kind is :pool | :hole {
      not lately(seen, 20).any(is_jet) and spent(seen, :steaming, 20) < 90
    })
    and (if character.kind == :hole { spent(seen, :brimming, 20) < 75 })
    and (if character.kind == :unknown { record.age <= 200 or lately(seen, 20).any(is_jet) })
}

pub fn may_hold(character: Character, absence: Int, record: Record) -> Bool {
  claim result == suits(character, absence, record)

  if not (0 <= absence <= record.age) { return false }
  if not had_earned(character, record, if absence < longest_cycle { absence } else { 0 }) {
    return false
  }

  now = judging.character_of(record)
  if record.has_endless_jet() { return character == now and had_earned(character, record, 0) }
  if character.kind == :geyser or now.kind == :geyser { return character.kind == now.kind }

  is_quiet = not record.has_jetted() and record.share_of(:steaming) < refuting_steam_share
  match character.kind {
    :pool => is_quiet
    :hole => is_quiet and record.share_of(:brimming) < refuting_water_share
    :unknown => record.has_jetted() or record.age <= filling_samples
    else => true
  }
}

pub fn may_be_called(character: Character, words: Str, name: Str) -> Bool {
  claim result == naming.is_name_for(name, character, words)

  naming.epithets_for(character, words)
    .any(epithet => name.starts_with("{epithet} {character.noun}"))
}

fn had_earned(character: Character, record: Record, ago: Size) -> Bool {
  require ago < longest_cycle, ago <= record.age
  claim result == earns(character, record.seen[..record.age - ago])

  samples = record.samples[..record.samples.size - ago]

  // Twenty seconds are a hundred samples, so these are shares.
  brimming = count(samples, :brimming, watch_seconds)
  steaming = count(samples, :steaming, watch_seconds)
  is_calm = steaming < calm_steam_limit
  match character {
    :spouter => had_long_jet(record, ago, false)
      or (judging.is_spraying(samples, margin: spray_margin) and steaming < spouter_steam_limit)
    :loud_steam => had_long_jet(record, ago, true)
      or steaming
        >= (if judging.is_spraying(samples) { steamy_spray_share } else { loud_steam_share })
    :soft_steam => steaming >= soft_steam_share
    :hot_pool | :warm_pool | :cold_pool => brimming >= pool_share
    :ebbing_pool => judging.has_had_water(samples) and brimming < ebbing_water_limit and is_calm
    :hole => record.age - ago > filling_samples
      and count(samples, :brimming, 60) < hole_water_samples
      and is_calm
    else => true
  }
}

fn count(samples: [Sample], activity: Activity, seconds: Size) -> Int {
  claim result == spent(samples, activity, seconds)

  samples[max(samples.size - seconds * samples_per_second, 0)..].count(
    sample => sample.activity == activity
  )
}

// Such a jet may have been too long to be kept as an eruption, so it's found in the samples.
fn had_long_jet(record: Record, ago: Size, is_steam: Bool) -> Bool {
  require ago < longest_cycle, ago <= record.age
  claim result == has_long_jet(record.seen[..record.age - ago], is_steam)

  samples = record.samples[..record.samples.size - ago]
  length = length_of_jet(samples, proof_only(record.seen[..record.age - ago])) else return false
  length > short_jet_samples and is_mostly(is_steam, samples, length / samples_per_second)
}

fn is_mostly(is_steam: Bool, samples: [Sample], longest: Size) -> Bool {
  require longest <= 120
  claim result == any seconds in longest / 2..longest + 1 {
    steam = spent(samples, :steaming, seconds)
    if is_steam { 100 * steam >= 47 * 5 * seconds } else { 100 * steam < 53 * 5 * seconds }
  }

  for seconds in longest / 2..=longest {
    steam = 100 * count(samples, :steaming, seconds)
    whole = seconds * samples_per_second
    if is_steam and steam >= steam_jet_share * whole { return true }
    if not is_steam and steam < water_jet_limit * whole { return true }
  }

  false
}

// How long the jet that's playing has lasted, up to two minutes. `samples` are the last of `seen`.
fn length_of_jet(samples: [Sample], seen: ProofOnly<List<Sample>>) -> Size? {
  proved require samples.size <= seen.size < 1 << 60, samples == seen[seen.size - samples.size..]
  proved require samples.size == seen.size or samples.size > 650
  claim if result is some(length) {
    length <= 600 and any jet: Eruption { is_playing(jet, seen) }
  }

  claim every jet: Eruption {
    if is_playing(jet, seen) { result == min(jet.end - jet.start, 600) }
  }

  end = try jet_before(samples, samples.size)
  proof a_jet_has_a_start(seen, end + seen.size - samples.size)
  spec first = seen.size - samples.size
  var start = end
  while end - start < longest_cycle {
    invariant every jet: Eruption {
      if is_playing(jet, seen) { jet.start <= first + start and jet.end == first + end }
    }

    previous = jet_before(samples, start)
    prove every jet: Eruption {
      if is_playing(jet, seen) {
        if previous is some(k) { jet.start <= first + k } else { jet.start == first + start }
      }
    } by {
      a_jet_runs_back(jet, seen, first + start)
    }

    start = previous else return end - start
  }

  longest_cycle
}

// The last sample of a jet in the two seconds before this one.
fn jet_before(samples: [Sample], at: Int) -> Int? {
  require 0 <= at <= samples.size
  claim if result is some(k) { max(at - 10, 0) <= k < at and is_jet(samples[k]) }
  claim every k in max(at - 10, 0)..at {
    if is_jet(samples[k]) { result is some(last) and k <= last }
  }

  for k in reverse max(at - longest_pause, 0)..at {
    if samples[k].height >= least_eruption_height { return k }
  }

  none
}

spec fn is_playing(jet: Eruption, seen: [Sample]) -> Bool {
  is_whole_jet(jet, seen) and jet.end + 10 >= seen.size
}

// The jet that shows in this sample, as far as it has got.
spec fn jet_up_to(seen: [Sample], end: Int) -> Eruption {
  require 0 <= end < seen.size < 1 << 60, is_jet(seen[end])
  decreases end
  claim result.end == end and is_whole_jet(result, seen[..end + 1])

  previous = seen[..end].find_last_where(is_jet) else -11
  if previous < end - 10 {
    return Eruption { start: end, end, height: seen[end].height }
  }

  jet = jet_up_to(seen, previous)
  Eruption { start: jet.start, end, height: max(jet.height, seen[end].height) }
}

proof fn a_jet_has_a_start(seen: [Sample], end: Int) {
  require 0 <= end < seen.size < 1 << 60, is_jet(seen[end]), end + 10 >= seen.size
  require every k in end + 1..seen.size { not is_jet(seen[k]) }
  claim is_playing(jet_up_to(seen, end), seen)
}

proof fn a_jet_runs_back(jet: Eruption, seen: [Sample], at: Int) {
  require is_whole_jet(jet, seen), jet.start <= at <= jet.end, is_jet(seen[at])
  claim at == jet.start or any k in max(at - 10, 0)..at { is_jet(seen[k]) }

  if at >= jet.start + 10 {
    prove any next in at - 10..at { is_jet(seen[next]) } by {
      if at - 11 >= jet.start {
        prove any next in at - 11 + 1..jet.end + 1 { next <= at - 11 + 10 and is_jet(seen[next]) }
      }
    }
  }
}
