test title_from {
  ""                 => none
  "   "              => none
  " Old  Reliable\t" => "Old  Reliable"
  "x"                => "x"
}

test "a title has up to forty characters, however many bytes they take" {
  character = each("x", "é", "e\u{301}", "🇮🇸")
  expect title_from(" {character.repeat(40)} ") == character.repeat(40)
  expect title_from(character.repeat(41)) is none
}

fn shelf_of(titles: [Text]) -> List<Entry> {
  var entries = List<Entry>()
  for title in titles {
    label = Label { title, vents: [], turn: next_turn(entries) }
    entries.push(Entry { key: key_of(title), label })
  }

  entries
}

test "a full shelf has room only in place of a park with the same title, whatever its case" {
  entries = shelf_of(List.filled_by(11, k => "{k + 1}") + ["Éld Reliable"])
  expect room_for(key_of("13"), entries) == :full
  expect room_for(key_of("13"), entries[1..]) == :free
  expect room_for(key_of("éLD reliable"), entries) == :taken("Éld Reliable")
}

expect latest_first(shelf_of(["b", "c", "a"])).map(entry => entry.label.title) == ["a", "c", "b"]
