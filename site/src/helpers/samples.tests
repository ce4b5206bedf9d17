// Things that a vent may be seen to do, for the tests that name one with no water to run.
import ../rules/record { Record, Sample, samples_per_second }

pub const water = Sample { activity: :spouting, height: 125, celsius: 99 }
pub const steam = Sample { ..water, activity: :steaming }
pub const calm = Sample { activity: :brimming, celsius: 70 }
pub const spray = Sample { ..calm, height: 18 }
pub const wisp = Sample { activity: :steaming, celsius: 97 }
pub const dry = Sample { activity: :dry }

// Each part is a sample, and the seconds that it lasts. With a `unit` of 1, those count samples.
pub fn record_of(parts: [(Sample, Int)], unit: Int = samples_per_second) -> Record {
  var record = Record()
  for (sample, length) in parts {
    for _ in 0..length * unit { record.add(sample) }
  }

  record
}
