// The rules of "My parks": its titles, its room and its order.
import bytes { Bytes }
import unicode

pub const most_parks = 12
pub const longest_title = 40

// All that's listed of a shelved park. Each save has a later `turn` than any on the shelf, so the
// order doesn't depend on the device's clock.
pub data Label { title: Text, vents: List<Text>, turn: Size }

pub Label is Bytes

// Titles that differ only in case have the same key, and so the same place on the shelf.
pub data Entry { key key: Text, label: Label }

pub fn key_of(title: Str) -> Text { unicode.name_key(title) }

// A character is what a reader would take for one, even if it's a flag or has an accent.
pub fn title_from(typed: Str) -> Text? {
  title = unicode.trim(typed)
  if 1 <= unicode.grapheme_count(title) <= longest_title { title } else { none }
}

pub type Room = free | taken(title: Text) | full

pub fn room_for(key: Str, entries: [Entry]) -> Room {
  claim (result is :taken(_)) == any entry in entries { entry.key == key }
  claim (result == :full) == (entries.size >= 12 and every entry in entries { entry.key != key })

  // No save makes a thirteenth, or takes another park's place unasked.
  claim if result == :free {
    entries.size + 1 <= 12 and every entry in entries { entry.key != key }
  }

  if entries.first_where(entry => entry.key == key) is some(entry) {
    return :taken(entry.label.title)
  }

  if entries.size < most_parks { :free } else { :full }
}

pub fn next_turn(entries: [Entry]) -> Size {
  claim every entry in entries { entry.label.turn < result }

  (entries.map(entry => entry.label.turn).max() else 0) + 1
}

pub fn latest_first(entries: [Entry]) -> List<Entry> {
  claim is_permutation(result, entries)
  claim every k in 1..result.size { result[k - 1].label.turn >= result[k].label.turn }

  entries.sorted_by(entry => -Int(entry.label.turn))
}
