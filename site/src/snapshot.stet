// All of a park at one moment, as it's kept between visits or put on the shelf.
import bytes { Bytes }
import ./rules/cracks { Stroke }
import ./rules/packing
import ./rules/park { Park }

// The fields are those of `World` and `Hand`.
pub data Snapshot {
  park: Park,
  strokes: List<Stroke>,
  has_carved: Bool,
  owed_ticks: F64,
  head_start: Int,
  is_paused: Bool,
}

pub Snapshot is Bytes

pub fn Snapshot.pack(self) -> Text { packing.pack(bytes.encode(self)) }

// This is none if the text is damaged, or if the park breaks any claim of its types.
pub fn Snapshot.unpack(text: [u8]) -> Snapshot? {
  bytes.try_decode<Snapshot>(try packing.unpack(text))
}
