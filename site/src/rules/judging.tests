import ../helpers/samples { calm, dry, record_of, water }
import ./record { Activity }

const least_spray = Sample { activity: :brimming, height: 10, celsius: 99 }

fn judge(parts: [(Sample, Int)]) -> Character { character_of(record_of(parts)) }

test judge {
  []                                     => :unknown
  [(calm, 10)]                           => :unknown
  [(calm, 20)]                           => :hot_pool
  [(Sample { ..calm, celsius: 40 }, 20)] => :warm_pool
  [(Sample { ..calm, celsius: 12 }, 20)] => :cold_pool
  [(Sample { ..calm, celsius: 12 }, 10), (calm, 10)] => :warm_pool
  [(Sample { activity: :steaming, height: 100 }, 19), (Sample { activity: :steaming }, 1)] => :loud_steam
  [(dry, 30)]                            => :unknown
  [(dry, 50)]                            => :hole
  [(Sample { activity: :steaming }, 20)] => :soft_steam
  [(water, 3), (Sample { activity: :steaming, height: 200 }, 20)] => :loud_steam
  [(calm, 20), (water, 5)]               => :unknown
  [(water, 5), (calm, 20), (Sample { activity: :steaming, height: 200 }, 25)] => :steady_geyser
  [(calm, 40), (dry, 10)]                => :ebbing_pool
  [(dry, 40), (Sample { activity: :steaming }, 10)] => :soft_steam
  [(water, 180), (calm, 20)]             => :young_geyser
  [(water, 181), (calm, 20)]             => :hot_pool
  [(water, 100), (calm, 1), (water, 100), (calm, 20)] => :hot_pool
  [(water, 170), (calm, 9), (water, 170), (calm, 9), (water, 190), (calm, 9), (water, 339)] => :fitful_geyser
  [(water, 170), (calm, 9), (water, 170), (calm, 9), (water, 190), (calm, 9), (water, 341)] => :spouter
  [(least_spray, 39)]                    => :hot_pool
  [(least_spray, 40)]                    => :spouter
  [(Sample { ..least_spray, height: 9 }, 200)] => :hot_pool
  [(least_spray, 100), (calm, 1), (least_spray, 39)] => :hot_pool
  [(least_spray, 31), (Sample { ..least_spray, activity: :steaming }, 9)] => :spouter
  [(least_spray, 30), (Sample { ..least_spray, activity: :steaming }, 10)] => :soft_steam
  [(least_spray, 200), (water, 5)]       => :spouter
  [(water, 5), (least_spray, 60)]        => :young_geyser
  [(Sample { activity: :steaming, height: 1 }, 1), (dry, 59)] => :ebbing_pool
  [(Sample { activity: :steaming, height: 1 }, 1), (dry, 60)] => :hole
  [(water, 45)]                          => :spouter
  [(water, 5), (calm, 20)]               => :young_geyser
  [(water, 5), (calm, 1), (water, 5), (calm, 20)] => :young_geyser
  [(water, 5), (calm, 20), (water, 5), (calm, 21), (water, 1)] => :steady_geyser
  [(water, 5), (calm, 20), (water, 5), (calm, 45), (water, 1)] => :fitful_geyser
  [(water, 3), (calm, 8), (water, 3), (calm, 8)] => :quick_geyser
  [(water, 5), (calm, 40), (Sample { ..water, height: 200 }, 20), (calm, 5)] => :giant_geyser
  [(water, 5), (calm, 20), (water, 5), (calm, 60)] => :hot_pool
  [(water, 5), (calm, 239), (water, 5), (calm, 239)] => :steady_geyser
  [(water, 5), (calm, 239), (water, 5), (calm, 240)] => :hot_pool
  [(water, 5), (calm, 240), (water, 5), (calm, 20)] => :young_geyser
  [(water, 5), (calm, 300), (water, 5), (calm, 300)] => :hot_pool
  [(water, 170), (calm, 9), (water, 190), (calm, 200), (water, 1)] => :steady_geyser
}

type Seconds = Int where 1 <= it <= 30

// A jet that has only just begun may turn out to be a geyser's, a spouter's or a steam vent's.
test "only a recent jet leaves an old vent undecided" (parts: List<(Activity, Bool, Seconds)>) {
  later = parts.map(
    ((activity, has_jet, seconds)) => (
      Sample { activity, height: if has_jet { 90 } else { 0 } },
      Int(seconds),
    )
  )
  record = record_of([(calm, 60)] + later)
  expect character_of(record) != :unknown or record.latest(20).any(sample => sample.height > 0)
}
