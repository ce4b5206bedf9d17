// The rock as the part of a link that follows its "#".
import ./packing
import ./rock { Rock }

const prefix = "rock="

// Every rock takes the same room.
const fragment_size = 2125

pub fn fragment_of(rock: Rock) -> Text {
  // A link gives exactly the rock that was shared.
  claim rock_in(result) == rock
  claim result.size == 2125 and is_link(result)

  prefix + packing.pack(rock.to_bytes())
}

// Whether this was meant to be a link to some rock, however it has fared since.
pub fn is_link(fragment: [u8]) -> Bool {
  fragment.starts_with(prefix) or fragment.size == fragment_size
}

// This is none if the link is damaged.
pub fn rock_in(fragment: [u8]) -> Rock? {
  if fragment.size != fragment_size { return none }
  Rock.from_bytes(try packing.unpack(try fragment.strip_prefix(prefix)))
}

pub proof fn damage_is_noticed(rock: Rock, at: Int, other: u8) {
  spec link = fragment_of(rock).bytes

  require 0 <= at < 2125

  claim rock_in(link[..at]) is none
  claim if other != link[at] { rock_in(link.with_item_at(at, other)) is none }

  if at >= 5 and other != link[at] {
    packing.a_changed_character_is_noticed(link[5..], at - 5, other)
  }
}
