// Puts the park into the words and lines that the page shows.
import ./rules/boiling { bar, boiling_point, degree }
import ./rules/captions { caption_for }
import ./rules/cell { Cell, expansion, full }
import ./rules/characters { Kind }
import ./rules/grid
import ./rules/ground { Ground }
import ./rules/record { Sample, samples_per_second }
import ./rules/rock { Material, Spot }
import ./rules/vents { Vent }

const seconds_traced = 120

// A trace is drawn in a box of this size.
pub const trace_width = seconds_traced * samples_per_second
pub const trace_height = 110

// All that's shown of one vent. `right` is its right edge, and `room` is the meters from there to
// the next vent. The last three are SVG paths.
pub data Lane {
  key id: Int,
  name: Text,
  words: Text,
  kind: Kind,
  caption: Text,
  right: Int,
  room: Int,
  water_trace: Text,
  steam_trace: Text,
  heat_trace: Text,
}

pub fn lanes(vents: [Vent]) -> List<Lane> {
  // Each vent has a lane, with its own name, words and kind.
  claim result.size == vents.size
  claim every k, lane in result {
    lane.id == vents[k].id
      and lane.name == vents[k].name
      and lane.words == vents[k].words
      and lane.kind == vents[k].character.kind
  }

  List.filled_by(vents.size, k => {
    vent = vents[k]
    samples = vent.record.latest(seconds_traced)
    next: Int = vents.get(k + 1)?.first else grid.columns
    Lane {
      id: vent.id,
      name: vent.name,
      words: vent.words,
      kind: vent.character.kind,
      caption: caption_for(vent.character.kind, vent.record),
      right: vent.last + 1,
      room: next - vent.last - 1,
      water_trace: trace(samples.map(water_level)),
      steam_trace: trace(samples.map(steam_level)),
      heat_trace: trace(samples.map(sample => sample.celsius * 3 / 4), is_filled: false),
    }
  })
}

// A sentence about a vent that has just shown itself to be of a new kind.
pub fn discovery(before: [Lane], after: [Lane]) -> Text? {
  k = try after.find_where(
    lane => lane.kind != :unknown
      and before.any(earlier => earlier.id == lane.id and earlier.kind != lane.kind)
  )
  "Vent {k + 1} is a {after[k].kind.label.lower_ascii()}. The rangers call it {after[k].name}."
}

fn water_level(sample: Sample) -> Int {
  if sample.activity == :steaming { 0 } else { sample.height / 2 }
}

// Even the gentlest steam leaves a mark.
fn steam_level(sample: Sample) -> Int {
  if sample.activity == :steaming { max(sample.height / 2, 10) } else { 0 }
}

// A stepped line through the levels, with the newest at the right edge.
fn trace(levels: [Int], is_filled: Bool = true) -> Text {
  start = trace_width - levels.size
  var path = "M{start} {trace_height}", previous = 0
  for k, level in levels {
    if level != previous { path.add("H{start + k}V{max(trace_height - level, 0)}") }
    previous = level
  }

  path + (if is_filled { "H{trace_width}V{trace_height}" } else { "H{trace_width}" })
}

// What a thermometer and a pressure gauge would read at a spot.
pub data Reading { spot: Spot, headline: Text, detail: Text }

pub fn reading(ground: Ground, spot: Spot) -> Reading? {
  place = try grid.place_at(spot.column, spot.row)
  block = ground.rock.blocks[place]
  if not block.is_open {
    headline = "{name_of(block.material)}, {ground.survey[place].celsius} °C"
    return Reading { spot, headline, detail: "{spot.row} m down" }
  }

  cell = ground.waters.cells[place]
  bars = 1.0 + F64(cell.pressure()) / F64(bar)
  Reading {
    spot,
    headline: "{contents_of(cell)}, {cell.temperature() / degree} °C",
    detail: "{bars.to_fixed(1)} bar, boils at {boiling_point(cell.pressure()) / degree} °C",
  }
}

table name_of(material: Material) -> Str {
  :stone      => "Stone"
  :hot_rock   => "Hot rock"
  :wet_gravel => "Wet gravel"
}

fn contents_of(cell: Cell) -> Str {
  if cell.water > full / 2 {
    "Water"
  } else if cell.steam * expansion > full / 10 {
    "Steam"
  } else {
    "Air"
  }
}
