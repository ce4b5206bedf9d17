// The caption under a vent's name, which gives its kind and the evidence for that.
import ./characters { Kind }
import ./judging { spray_margin }
import ./record { Record, intervals_of, least_spray_height, samples_per_second, watch_seconds }

pub fn caption_for(kind: Kind, record: Record) -> Text {
  match kind {
    :geyser => {
      meters = (record.last_finished_eruption()?.height else 0) / 10
      interval =
        intervals_of(record.eruptions).last() else return "{kind.label}, {meters} m, seen once"
      "{kind.label}, {meters} m, every {interval / samples_per_second} s"
    }
    :spouter if record.highest_lately() < least_spray_height - spray_margin =>
      "{kind.label}, stopped"
    :spouter => "{kind.label}, {max(record.highest_lately() / 10, 1)} m"
    :steam_vent if not record.has_jetted() and record.share_of(:steaming) == 0 =>
      "{kind.label}, stopped"
    :steam_vent | :pool => "{kind.label}, {record.mean_celsius(watch_seconds)} °C"
    :unknown | :hole => kind.label
  }
}
