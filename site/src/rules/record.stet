// What has been seen at a vent: its last few minutes in detail, and its last few eruptions, which
// include all those of the last four minutes. Four minutes without a jet wipe those out.
import bytes { Bytes }
import ./history {
  ends_in_endless_jet, has_lapsed, has_stopped, is_endless, is_jet, is_whole_jet, lately,
  passes_for, spent,
}
import ./runs { Runs }

pub const samples_per_second = 5

// A name may have been earned two minutes ago, by the two minutes before that. This many samples
// are enough to check it when a park is opened.
pub const samples_kept = 250 * samples_per_second
const eruptions_kept = 6

// A vent that repeats itself within this many samples is going on in the same way.
pub const longest_cycle = 120 * samples_per_second

// A vent is judged by this many of its latest seconds.
pub const watch_seconds = 20

// A jet has to reach this many decimeters to count as an eruption.
pub const least_eruption_height = 30

// Spray is a jet of any height from this many decimeters, so it needn't be an eruption.
pub const least_spray_height = 10

// A jet that comes back within this many samples is still the same eruption.
pub const longest_pause = 2 * samples_per_second

// Any jet gets this many samples in which to stop, and a big geyser's gets more.
const least_time_to_stop = 40 * samples_per_second

// A jet that plays for more samples than this before it stops wasn't an eruption.
const longest_eruption = 180 * samples_per_second

// Once a vent has gone this many samples without a jet, its eruptions no longer count.
pub const longest_rest = 240 * samples_per_second

// A jet that's steam for within this percentage of half the time can be called steam or water.
const jet_margin = 3

// Kept parks hold these by their positions.
pub type Activity = dry | brimming | steaming | spouting

// `height` is the jet's, in decimeters. Water that only runs over the rim gives it 1.
pub data Sample { activity: Activity, height: Int = 0, celsius: Int = 0 }

// `start` and `end` count samples from when the vent opened.
pub data Eruption { start: Int, end: Int, height: Int }

pub fn Eruption.length(self) -> Int { @end - @start }

// `age` is how many samples there have ever been. Both lists have the newest last.
// `is_jet_steam` says whether the latest jet is steam for most of the time. `seen` is every
// sample that there has ever been, which only the proofs keep. `rest` is how many samples there
// have been since the latest jet, which may have been too long to be kept as an eruption.
pub type Record {
  pub readonly age: Size = 0,
  pub readonly samples: List<Sample> = [],
  pub readonly eruptions: List<Eruption> = [],
  pub readonly is_jet_steam: Bool = false,
  pub readonly seen: ProofOnly<List<Sample>> = proof_only([]),
  rest: Size = 0,
}
  claim @age == @seen.size and @samples == @seen[max(@age - 1250, 0)..]
  claim @rest <= @age and every k in @age - @rest..@age { not is_jet(@seen[k]) }
  claim @rest == @age or is_jet(@seen[@age - @rest - 1])
  // Each eruption is a jet that was really seen, and they're in order.
  claim every jet in @eruptions { is_whole_jet(jet, @seen) }
  claim every later in 0..@eruptions.size {
    every k in 0..later { @eruptions[k].end + 10 < @eruptions[later].start }
  }
  // No jet that's playing is missed.
  claim every k in max(@age - 10, 0)..@age {
    if is_jet(@seen[k]) { @eruptions.last() is some(jet) and k <= jet.end }
  }
  // No eruption outlasts four minutes without a jet, so the next jet is a first one.
  claim if has_lapsed(@seen) { @eruptions.is_empty() }
  // Only a jet that's still playing can be too long for an eruption.
  claim every k, jet in @eruptions {
    jet.end - jet.start <= longest_eruption
      or (k == @eruptions.size - 1 and @age - jet.end <= longest_pause)
  }

pub fn Record.new() -> Record { Record {} }

pub fn Record.add(edit self, sample: Sample) {
  spec before = old @eruptions
  spec now = old @age
  claim @seen == old @seen + [sample]

  // A long jet is called steam or water only if it's that for about half the time, or more.
  claim if @eruptions.last() is some(jet)
      and not has_stopped(jet, @seen)
      and jet.end - jet.start > 200 {
    passes_for(@is_jet_steam, jet, @seen)
  }

  // Until four quiet minutes are up, a quiet sample forgets nothing, unless it ends a jet of over
  // three minutes. Then that jet goes, and the rest go with it just if it had seemed endless.
  claim if not is_jet(sample) and not has_lapsed(@seen) {
    if before.last() is some(jet) and jet.end + 10 == now and jet.end - jet.start > 900 {
      @eruptions == if is_endless(jet, before) { [] } else { before[..before.size - 1] }
    } else {
      @eruptions == before
    }
  }

  // A jet crowds out only an eruption that's over four minutes old, and isn't one of the last six.
  claim if is_jet(sample) {
    every k, jet in before {
      if has_stopped(jet, old @seen) and (now - jet.start <= 1200 or k >= before.size - 5) {
        @eruptions.has(jet)
      }
    }
  }

  if sample.height < least_eruption_height {
    // A jet that was too long is forgotten as it stops. If it seemed endless, the vent had ceased
    // to be a geyser, so the eruptions before it are forgotten too.
    if @is_long_jet_stopping() {
      if @has_endless_jet() { @eruptions.clear() } else { _ = @eruptions.pop() }
    }
  } else if @current_eruption() is some(jet) {
    @eruptions[@eruptions.size - 1] = Eruption {
      ..jet,
      end: @age,
      height: max(jet.height, sample.height),
    }
  } else {
    begin_eruption(edit @eruptions, Eruption { start: @age, end: @age, height: sample.height })
  }

  @rest = if sample.height < least_eruption_height { @rest + 1 } else { 0 }
  if @rest >= longest_rest { @eruptions.clear() }
  @age += 1
  @seen = proof_only(@seen + [sample])
  @samples.push(sample)
  if @samples.size > samples_kept { @samples.remove(0) }
  if @current_eruption() is some(jet) { @is_jet_steam = @is_mostly_steam(jet) }
}

// A stretch of any one length can cut a cycle unfairly. But of all those from one minute to two,
// one is a whole number of cycles, so a long jet's answer changes only when they all go against it.
fn Record.is_mostly_steam(self, jet: Eruption) -> Bool {
  claim if jet.end - jet.start > 200 { passes_for(result, jet, @seen) }

  if jet.length() <= least_time_to_stop { return @share_of(:steaming) >= 50 }
  line = if @is_jet_steam { 50 - jet_margin } else { 50 + jet_margin }
  longest = min(jet.length(), longest_cycle) / samples_per_second
  for seconds in longest / 2..longest + 1 {
    invariant seconds == longest / 2 or passes_for(not @is_jet_steam, jet, @seen)

    is_steam = @share_of(:steaming, seconds: seconds) >= line
    if is_steam == @is_jet_steam { return is_steam }
  }

  not @is_jet_steam
}

fn begin_eruption(edit eruptions: List<Eruption>, eruption: Eruption) {
  eruptions.push(eruption)
  while eruptions.size > eruptions_kept
      and eruption.start - eruptions[0].start > 2 * longest_cycle {
    eruptions.remove(0)
  }
}

// Whether one more quiet sample would end a jet that was too long for an eruption.
fn Record.is_long_jet_stopping(self) -> Bool {
  jet = @current_eruption() else return false
  @age - jet.end >= longest_pause and jet.length() > longest_eruption
}

pub fn Record.current_eruption(self) -> Eruption? {
  latest = try @eruptions.last()
  if @age - latest.end <= longest_pause { latest } else { none }
}

pub fn Record.last_finished_eruption(self) -> Eruption? {
  @eruptions.last_where(eruption => @age - eruption.end > longest_pause)
}

// Whether the current jet has played for so long, for this vent, that it isn't expected to stop.
pub fn Record.has_endless_jet(self) -> Bool {
  claim result == ends_in_endless_jet(@eruptions, @seen)

  jet = @current_eruption() else return false
  jet.length() > least_time_to_stop
    and @eruptions.all(other => other == jet or jet.length() > 2 * other.length())
}

// The samples from the start of each eruption to the start of the next.
pub fn intervals_of(eruptions: [Eruption]) -> List<Int> {
  List.filled_by(max(eruptions.size - 1, 0), k => eruptions[k + 1].start - eruptions[k].start)
}

pub fn Record.latest(self, seconds: Size) -> [Sample] {
  claim if seconds <= 120 { result == lately(@seen, seconds) }

  @samples[max(@samples.size - seconds * samples_per_second, 0)..]
}

// The percentage of the latest seconds that was spent this way.
pub fn Record.share_of(self, activity: Activity, seconds: Size = watch_seconds) -> Int {
  claim if 0 < seconds <= 120 {
    result == 100 * spent(@seen, activity, seconds) / (5 * seconds)
  }

  matching = @latest(seconds).count(sample => sample.activity == activity)
  matching * 100 / (seconds * samples_per_second)
}

// Whether there has been a jet in the seconds that a vent is judged by.
pub fn Record.has_jetted(self) -> Bool {
  @latest(watch_seconds).any(sample => sample.height >= least_eruption_height)
}

// The most decimeters that anything has risen in those seconds.
pub fn Record.highest_lately(self) -> Int {
  @latest(watch_seconds).map(sample => sample.height).max() else 0
}

pub fn Record.mean_celsius(self, seconds: Size) -> Int {
  samples = @latest(seconds)
  samples.sum(sample => sample.celsius) / max(samples.size, 1)
}

// Samples are most of what's kept of a park, so they're written as runs.
pub data KeptSamples { all: List<Sample> }
pub data SampleRuns { activities: Runs, heights: Runs, temperatures: Runs }

pub KeptSamples is StandIn {
  fn stand_in(self) -> SampleRuns {
    SampleRuns {
      activities: Runs.of(@all.map(sample => Int(sample.activity))),
      heights: Runs.of(@all.map(sample => sample.height)),
      temperatures: Runs.of(@all.map(sample => sample.celsius)),
    }
  }

  fn from_stand_in(take runs: SampleRuns) -> KeptSamples? {
    heights = try runs.heights.spread(samples_kept)
    temperatures = try runs.temperatures.spread(samples_kept)
    var all = List<Sample>()
    for k, code in try runs.activities.spread(samples_kept) {
      activity = try Activity.all.get(code)
      all.push(Sample { activity, height: try heights.get(k), celsius: try temperatures.get(k) })
    }

    KeptSamples { all }
  }
}

// A record without `seen`. These claims are proved of each one that's kept, and checked of each one
// that's read. They're those of `Record`, as far back as the samples go.
pub type KeptRecord {
  age: Size,
  samples: KeptSamples,
  eruptions: List<Eruption>,
  is_jet_steam: Bool,
  rest: Size,
}
  claim @samples.all.size == min(@age, samples_kept) and @rest <= @age
  claim every k in max(@samples.all.size - @rest, 0)..@samples.all.size {
    not is_jet(@samples.all[k])
  }
  claim @rest >= @samples.all.size or is_jet(@samples.all[@samples.all.size - @rest - 1])
  claim every jet in @eruptions { 0 <= jet.start <= jet.end < @age and jet.height >= 30 }
  claim every jet in @eruptions { is_shown(jet, @samples.all, @age - @samples.all.size) }
  // allow(slow-guard): a record has at most about a hundred eruptions.
  claim every later in 0..@eruptions.size {
    every k in 0..later { @eruptions[k].end + 10 < @eruptions[later].start }
  }
  claim if @rest < min(@age, 10) {
    @eruptions.last() is some(jet) and @age - @rest - 1 <= jet.end
  }
  claim @rest < longest_rest or @eruptions.is_empty()
  claim every k, jet in @eruptions {
    jet.end - jet.start <= longest_eruption
      or (k == @eruptions.size - 1 and @age - jet.end <= longest_pause)
  }

pub KeptRecord is Bytes

// Whether these samples, which are numbered from `first`, agree that this is a whole jet.
spec fn is_shown(jet: Eruption, samples: [Sample], first: Size) -> Bool {
  (start, end) = (jet.start - first, jet.end - first)
  (every k in max(start - 10, 0)..min(end + 11, samples.size) {
    if k < start or k > end {
      not is_jet(samples[k])
    } else {
      samples[k].height <= jet.height and (start < k < end or is_jet(samples[k]))
    }
  })
    and (every k in max(start, -1)..min(end, samples.size) { resumes(k, end, samples) })
    and (start < 0
      or any k in start..min(end + 1, samples.size) { samples[k].height == jet.height })
}

// Whether a jet shows again within two seconds of this sample, and by the last one.
spec fn resumes(k: Int, last: Int, samples: [Sample]) -> Bool {
  opaque

  any next in max(k + 1, 0)..min(min(k + 10, last) + 1, samples.size) { is_jet(samples[next]) }
}

proof fn a_whole_jet_is_shown(jet: Eruption, seen: [Sample], first: Size) {
  require first <= seen.size, is_whole_jet(jet, seen)
  claim is_shown(jet, seen[first..], first)

  prove every k in max(jet.start - first, -1)..jet.end - first {
    resumes(k, jet.end - first, seen[first..])
  }
}

proof fn a_shown_jet_is_whole(jet: Eruption, kept: KeptRecord) {
  require kept.eruptions.has(jet)
  claim is_whole_jet(jet, kept.history())

  (seen, first) = (kept.history(), kept.age - kept.samples.all.size)
  prove every k in jet.start..jet.end {
    any next in k + 1..jet.end + 1 { next <= k + 10 and is_jet(seen[next]) }
  } by {
    if k + 1 >= first { prove resumes(k - first, jet.end - first, kept.samples.all) }
  }
}

pub Record is StandIn {
  fn stand_in(self) -> KeptRecord {
    prove every jet in @eruptions { is_shown(jet, @samples, @age - @samples.size) } by {
      a_whole_jet_is_shown(jet, @seen, @age - @samples.size)
    }

    KeptRecord {
      age: @age,
      samples: KeptSamples { all: @samples },
      eruptions: @eruptions,
      is_jet_steam: @is_jet_steam,
      rest: @rest,
    }
  }

  fn from_stand_in(take kept: KeptRecord) -> Record? {
    prove every jet in kept.eruptions { is_whole_jet(jet, kept.history()) } by {
      a_shown_jet_is_whole(jet, kept)
    }

    Record {
      age: kept.age,
      samples: kept.samples.all,
      eruptions: kept.eruptions,
      is_jet_steam: kept.is_jet_steam,
      rest: kept.rest,
      seen: proof_only(kept.history()),
    }
  }
}

// The proofs need a whole history. Samples that are too old to have been kept are taken to be the
// plainest that agree with the rest of the record.
spec fn KeptRecord.history(self) -> List<Sample> {
  opaque
  spec first = @age - @samples.all.size
  claim result.size == @age and result[first..] == @samples.all
  claim every k in 0..first { result[k].height == @supposed_height(k) }

  range_list(0, @age - @samples.all.size)
      .map(k => Sample { activity: :dry, height: @supposed_height(k) })
    + @samples.all
}

spec fn KeptRecord.supposed_height(self, k: Int) -> Int {
  opaque

  claim every jet in @eruptions {
    if jet.start <= k <= jet.end { result == jet.height }
  }

  claim if every jet in @eruptions { k < jet.start or k > jet.end } {
    result == if k == @age - @rest - 1 { 30 } else { 0 }
  }

  @eruptions.first_where(jet => jet.start <= k <= jet.end)?.height
    else if k == @age - @rest - 1 { 30 } else { 0 }
}
