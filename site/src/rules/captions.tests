import ../helpers/samples { calm, record_of, water }
import ./record { Activity, Sample }

test "a caption gives the height and the interval, or the temperature" {
  expect caption_for(:geyser, record_of([(water, 5), (calm, 20)])) == "Geyser, 12 m, seen once"
  expect caption_for(:geyser, record_of([(water, 5), (calm, 20), (water, 5)]))
    == "Geyser, 12 m, every 25 s"
  expect caption_for(:geyser, record_of([
    (water, 5),
    (calm, 20),
    (Sample { ..water, height: 70 }, 5),
    (calm, 35),
    (water, 1),
  ])) == "Geyser, 7 m, every 40 s"
  expect caption_for(:spouter, record_of([(water, 50), (Sample { ..water, height: 40 }, 5)]))
    == "Perpetual spouter, 12 m"
  expect caption_for(:spouter, record_of([(water, 50)])) == "Perpetual spouter, 12 m"
  expect caption_for(:spouter, record_of([(water, 200), (calm, 30)]))
    == "Perpetual spouter, stopped"
  expect caption_for(:pool, record_of([(calm, 30)])) == "Quiet pool, 70 °C"
  expect caption_for(:steam_vent, record_of([(calm, 30), (water, 5)])) == "Steam vent, 77 °C"
  expect caption_for(:hole, Record()) == "Dry hole"
  expect caption_for(:unknown, Record()) == "Being watched"
}

type Seconds = Int where 1 <= it <= 30

table Rise   | height: Int {
  trickle    | 7
  low_spray  | 8
  high_spray | 29
  eruption   | 30
}

test "a steam vent or a spouter has stopped just when 20 seconds have shown nothing of it" (
  parts: List<(Activity, Rise, Seconds)>,
) {
  var record = record_of([(calm, 20)]), since_spray = 20, since_jet = 20, since_steam = 20
  for (activity, rise, seconds) in parts {
    for _ in 0..seconds {
      for _ in 0..5 { record.add(Sample { activity, height: rise.height }) }
      since_spray = if rise == :trickle { since_spray + 1 } else { 0 }
      since_jet = if rise == :eruption { 0 } else { since_jet + 1 }
      since_steam = if activity == :steaming { 0 } else { since_steam + 1 }
      expect (caption_for(:spouter, record) == "Perpetual spouter, stopped") == (since_spray >= 20)
      expect caption_for(:steam_vent, record)
        == if min(since_jet, since_steam) >= 20 {
          "Steam vent, stopped"
        } else {
          "Steam vent, {record.mean_celsius(20)} °C"
        }
    }
  }
}
