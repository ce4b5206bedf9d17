// Spells a vent's name, from its character and any words that the visitor has put on it.
import unicode
import ./characters { Character }

// In characters, as a reader would count them.
pub const longest_words = 24

// This is none if they're too long. Empty words leave the naming to the rangers.
pub fn words_from(typed: Str) -> Text? {
  words = unicode.trim(typed)
  if unicode.grapheme_count(words) <= longest_words { words } else { none }
}

// What a name may begin with.
pub fn epithets_for(character: Character, words: Str) -> List<Text> {
  if words.is_empty() { character.epithets.map(epithet => "{epithet}") } else { [words] }
}

// The first name for this character and these words that no other vent has.
pub fn name_for(character: Character, words: Str, taken: [Text]) -> Text {
  claim not taken.has(result)
  claim is_name_for(result, character, words) and not result.is_empty()

  // A visitor's name is only numbered if another vent has it.
  claim if not words.is_empty() and not taken.has(plain_name(words, character)) {
    result == plain_name(words, character)
  }

  var round = 1
  loop {
    for epithet in epithets_for(character, words) {
      name = "{epithet} {character.noun}" + (if round == 1 { "" } else { " {round}" })
      if not taken.has(name) { return name }
    }

    round += 1
  }
}

// Some words, and then the noun for this character's kind.
pub spec fn plain_name(words: Str, character: Character) -> Str {
  noun = match character.kind {
    :geyser => "Geyser"
    :spouter => "Spouter"
    :pool => "Pool"
    :hole => "Hole"
    :steam_vent | :unknown => "Vent"
  }

  "{words} {noun}"
}

// Whether a name begins with the visitor's words, or with one of this character's epithets if there
// are none, and then the noun for its kind.
pub spec fn is_name_for(name: Str, character: Character, words: Str) -> Bool {
  if not words.is_empty() { return name.starts_with(plain_name(words, character)) }
  any epithet in character.epithets { name.starts_with(plain_name(epithet, character)) }
}
