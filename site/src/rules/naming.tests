import ./shelf

test "names are numbered once they run out" {
  var names = List<Text>()
  for _ in 0..4 { names.push(name_for(:loud_steam, "", names)) }
  expect names == ["Roaring Vent", "Dragon Vent", "Growler Vent", "Roaring Vent 2"]
}

test "a visitor's words are followed by the rangers' noun" {
  names = Character.all.map(character => name_for(character, "My", []))
  expect Set.of(names)
    == Set.of(["Vent", "Geyser", "Spouter", "Pool", "Hole"].map(noun => "My {noun}"))
}

test words_from {
  ""             => ""
  " \t\u{3000}"  => ""
  " Old puff 3 " => "Old puff 3"
  "\u{a0}a  b\n" => "a  b"
}

test "words have up to 24 characters, which are counted as a title's are" {
  character = each("x", "é", "e\u{301}", "🇮🇸")
  typed = " {character.repeat(24)} "
  expect words_from(typed) == character.repeat(24) and words_from(typed) == shelf.title_from(typed)
  expect words_from(character.repeat(25)) is none
}

test "no two characters share an epithet, so a name tells which one a vent has" {
  epithets = Character.all.flat_map(character => character.epithets.map(word => Text(word)))
  expect Set.of(epithets).size == 3 * Character.all.size
}
