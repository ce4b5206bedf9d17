// Bytes as text that can go in an address or the browser's storage, and that shows any damage.
import codec
import crc

pub const checksum_size = 8

fn checksum(letters: [u8]) -> Text { Int(crc.crc32(0, letters)).hex(checksum_size) }

// The bytes in base64, and then a checksum of those letters.
pub fn pack(contents: [u8]) -> Text {
  claim unpack(result) == contents
  claim result.size == (contents.size * 4 + 2) / 3 + 8

  letters = codec.base64_url(contents)
  letters + checksum(letters)
}

pub fn unpack(text: [u8]) -> List<u8>? {
  end = text.size - checksum_size
  if end < 0 or text[end..] != checksum(text[..end]).bytes { return none }
  codec.from_base64_exact(text[..end], codec.base64_url_safe)
}

pub proof fn a_changed_character_is_noticed(text: [u8], at: Int, other: u8) {
  require 0 <= at < text.size, other != text[at]
  claim if unpack(text) is not none { unpack(text.with_item_at(at, other)) is none }

  if at < text.size - 8 { crc.crc32_shows_change(0, text[..text.size - 8], at, other) }
}
