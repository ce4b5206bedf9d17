// Words for claims about what a vent has done. `seen` is every sample since it opened, at five a
// second. These follow README.md, in plain numbers, and share nothing with the code that they
// check.
import ./record { Activity, Eruption, Sample }

// A jet counts once it's three meters high.
pub spec fn is_jet(sample: Sample) -> Bool { sample.height >= 30 }

// Whether this is all that's been seen of one jet, with its true height. It has two quiet seconds
// on each side, as far as the samples go, and no pause that long inside it.
pub spec fn is_whole_jet(jet: Eruption, seen: [Sample]) -> Bool {
  0 <= jet.start <= jet.end < seen.size
    and is_jet(seen[jet.start])
    and is_jet(seen[jet.end])
    and (every k in max(jet.start - 10, 0)..jet.start { not is_jet(seen[k]) })
    and (every k in jet.end + 1..min(jet.end + 11, seen.size) { not is_jet(seen[k]) })
    and (every k in jet.start..jet.end {
      any next in k + 1..jet.end + 1 { next <= k + 10 and is_jet(seen[next]) }
    })
    and (every k in jet.start..jet.end + 1 { seen[k].height <= jet.height })
    and (any k in jet.start..jet.end + 1 { seen[k].height == jet.height })
}

// A jet has stopped once it has been gone for two seconds.
pub spec fn has_stopped(jet: Eruption, seen: [Sample]) -> Bool { jet.end + 10 < seen.size }

// Whether the last of these jets has lasted both more than 40 seconds, and more than twice as long
// as any before it.
pub spec fn is_endless(jet: Eruption, jets: [Eruption]) -> Bool {
  length = jet.end - jet.start
  length > 200 and every k in 0..jets.size - 1 { length > 2 * (jets[k].end - jets[k].start) }
}

pub spec fn ends_in_endless_jet(jets: [Eruption], seen: [Sample]) -> Bool {
  jets.last() is some(jet) and not has_stopped(jet, seen) and is_endless(jet, jets)
}

// A vent is a geyser once an eruption has ended, through any later jet that isn't endless, and for
// as long as the next is waited for.
pub spec fn is_geyser(jets: [Eruption], seen: [Sample]) -> Bool {
  jet = jets.last() else return false
  if not has_stopped(jet, seen) { return jets.size > 1 and not is_endless(jet, jets) }

  quiet = seen.size - jet.end
  quiet <= 100
    or (jets.size == 1 and quiet <= 500)
    or (any k in max(jets.size - 5, 1)..jets.size {
      quiet <= 2 * (jets[k].start - jets[k - 1].start)
    })
    or (any k in 1..jets.size {
      jet.start - jets[k - 1].start <= 600 and quiet <= jets[k].start - jets[k - 1].start
    })
}
