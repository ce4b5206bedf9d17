// Words for claims about what a vent has done. `seen` is every sample since it opened, at five a
// second. These follow README.md, in plain numbers, and share nothing with the code that they
// check.
import ./characters { Character, Kind }
import ./record { Activity, Eruption, Sample }

// A jet counts once it's three meters high.
pub spec fn is_jet(sample: Sample) -> Bool { sample.height >= 30 }

// Whether this is all that's been seen of one jet, with its true height. It has two quiet seconds
// on each side, as far as the samples go, and no pause that long inside it.
pub spec fn is_whole_jet(jet: Eruption, seen: [Sample]) -> Bool {
  0 <= jet.start <= jet.end < seen.size
    and is_jet(seen[jet.start])
    and is_jet(seen[jet.end])
    and (every k in max(jet.start - 10, 0)..jet.start { not is_jet(seen[k]) })
    and (every k in jet.end + 1..min(jet.end + 11, seen.size) { not is_jet(seen[k]) })
    and (every k in jet.start..jet.end {
      any next in k + 1..jet.end + 1 { next <= k + 10 and is_jet(seen[next]) }
    })
    and (every k in jet.start..jet.end + 1 { seen[k].height <= jet.height })
    and (any k in jet.start..jet.end + 1 { seen[k].height == jet.height })
}

// A jet has stopped once it has been gone for two seconds.
pub spec fn has_stopped(jet: Eruption, seen: [Sample]) -> Bool { jet.end + 10 < seen.size }

// Whether the last four minutes have gone by without a jet.
pub spec fn has_lapsed(seen: [Sample]) -> Bool {
  seen.size >= 1200 and every k in seen.size - 1200..seen.size { not is_jet(seen[k]) }
}

// Whether the last of these jets has lasted both more than 40 seconds, and more than twice as long
// as any before it.
pub spec fn is_endless(jet: Eruption, jets: [Eruption]) -> Bool {
  length = jet.end - jet.start
  length > 200 and every k in 0..jets.size - 1 { length > 2 * (jets[k].end - jets[k].start) }
}

pub spec fn ends_in_endless_jet(jets: [Eruption], seen: [Sample]) -> Bool {
  jets.last() is some(jet) and not has_stopped(jet, seen) and is_endless(jet, jets)
}

// A vent is a geyser once an eruption has ended, through any later jet that isn't endless, and for
// as long as the next is waited for.
pub spec fn is_geyser(jets: [Eruption], seen: [Sample]) -> Bool {
  jet = jets.last() else return false
  if not has_stopped(jet, seen) { return jets.size > 1 and not is_endless(jet, jets) }

  quiet = seen.size - jet.end
  quiet <= 100
    or (jets.size == 1 and quiet <= 500)
    or (any k in max(jets.size - 5, 1)..jets.size {
      quiet <= 2 * (jets[k].start - jets[k - 1].start)
    })
    or (any k in 1..jets.size {
      jet.start - jets[k - 1].start <= 600 and quiet <= jets[k].start - jets[k - 1].start
    })
}

pub spec fn lately(seen: [Sample], seconds: Size) -> [Sample] {
  seen[max(seen.size - 5 * seconds, 0)..]
}

// How many samples of the latest seconds were spent this way. Over 20 seconds, it's a percentage.
pub spec fn spent(seen: [Sample], activity: Activity, seconds: Size) -> Int {
  lately(seen, seconds).count(sample => sample.activity == activity)
}

// Whether a jet can be called steam, or water. It has to be steam for at least 47 percent, or under
// 53, of some stretch that's from half to all of its last two minutes.
pub spec fn passes_for(is_steam: Bool, jet: Eruption, seen: [Sample]) -> Bool {
  longest = min(jet.end - jet.start, 600) / 5
  any seconds in 20..121 {
    steam = spent(seen, :steaming, seconds)
    longest / 2 <= seconds <= longest
      and if is_steam { 100 * steam >= 47 * 5 * seconds } else { 100 * steam < 53 * 5 * seconds }
  }
}

// Whether a jet of steam, or of water, is playing, and has been for over 40 seconds.
pub spec fn has_long_jet(seen: [Sample], is_steam: Bool) -> Bool {
  any jet: Eruption {
    is_whole_jet(jet, seen)
      and not has_stopped(jet, seen)
      and jet.end - jet.start > 200
      and passes_for(is_steam, jet, seen)
  }
}

// Whether each sample of the last 40 seconds has had spray this many decimeters high.
pub spec fn has_sprayed(seen: [Sample], height: Int) -> Bool {
  seen.size >= 200 and every sample in lately(seen, 40) { sample.height >= height }
}

// Whether anything has risen out of a vent in the last minute, however low.
pub spec fn has_poured(seen: [Sample]) -> Bool {
  any sample in lately(seen, 60) { sample.height > 0 }
}

// A vent isn't dry while water comes out of it, nor a pool or undecided while it goes on spraying.
pub spec fn is_true_to_outflow(kind: Kind, seen: [Sample]) -> Bool {
  (if has_poured(seen) { kind != :hole })
    and (if has_sprayed(seen, 10) { kind is :spouter | :steam_vent | :geyser })
}

// The least that a vent has to be doing to be given a character, or to renew it. A geyser's rule is
// `is_geyser`.
pub spec fn earns(character: Character, seen: [Sample]) -> Bool {
  opaque

  (brimming, steaming) = (spent(seen, :brimming, 20), spent(seen, :steaming, 20))
  match character {
    :spouter => has_long_jet(seen, false) or (has_sprayed(seen, 8) and steaming < 55)
    :loud_steam =>
      has_long_jet(seen, true) or steaming >= (if has_sprayed(seen, 10) { 50 } else { 90 })
    :soft_steam => steaming >= 20
    :hot_pool | :warm_pool | :cold_pool => brimming >= 70
    :ebbing_pool =>
      (spent(seen, :brimming, 60) > 0 or has_poured(seen)) and brimming < 80 and steaming < 30
    :hole => seen.size > 200 and spent(seen, :brimming, 60) < 15 and steaming < 30
    else => true
  }
}

// Whether the last three minutes were all spent this way, with a jet or without one.
pub spec fn has_kept_on(seen: [Sample], activity: Activity, has_jet: Bool) -> Bool {
  seen.size >= 900 and every k in seen.size - 900..seen.size {
    seen[k].activity == activity and is_jet(seen[k]) == has_jet
  }
}

// Whether nothing has risen this many decimeters in the last three minutes.
pub spec fn has_kept_under(seen: [Sample], height: Int) -> Bool {
  every k in max(seen.size - 900, 0)..seen.size { seen[k].height < height }
}
