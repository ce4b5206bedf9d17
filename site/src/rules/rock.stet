// The rock, and the tools that a visitor shapes it with.
import ./grid { Place, cell_count }

pub type Material = stone | hot_rock | wet_gravel

// A tool touches the cells whose squared distance from its center is at most `reach_squared`.
pub table Tool | reach_squared: Int {
  throat       | 0
  chamber      | 6
  fill         | 1
  heat         | 6
  gravel       | 3
}

const longest_reach = 2

// A passage keeps the material that it was cut through, which is still there behind it.
pub data Block { material: Material = :stone, is_open: Bool = false }

// A column and a row, which may be outside the grid.
pub data Spot { column: Int, row: Int }

pub type Rock { pub readonly blocks: List<Block> } where blocks.size == cell_count

pub fn Rock.new() -> Rock { Rock { blocks: List.filled(cell_count, Block {}) } }

pub fn Rock.is_open(self, place: Place?) -> Bool {
  place is some(inside) and @blocks[inside].is_open
}

pub fn Rock.put(edit self, place: Place, block: Block) { @blocks[place] = block }

// How many of a cell's four sides are rock. The top row is open to the sky.
pub fn Rock.walls_around(self, place: Place) -> Int {
  closed = grid.neighbors(place).count(neighbor => not @is_open(neighbor))
  if grid.row_of(place) == 0 { closed - 1 } else { closed }
}

// Drags a tool along a line. It never steps diagonally, since water can't pass through a corner.
pub fn Rock.stroke(edit self, tool: Tool, from: Spot, to: Spot) {
  (across, down) = ((to.column - from.column).abs(), (to.row - from.row).abs())
  var at = from
  @dab(tool, at)
  while at != to {
    (gone_across, gone_down) = ((at.column - from.column).abs(), (at.row - from.row).abs())
    if (2 * gone_across + 1) * down < (2 * gone_down + 1) * across {
      at.column += if to.column > from.column { 1 } else { -1 }
    } else {
      at.row += if to.row > from.row { 1 } else { -1 }
    }

    @dab(tool, at)
  }
}

// Drags a tool through each of these columns and rows in turn.
pub fn Rock.trace(edit self, tool: Tool, path: [(Int, Int)]) {
  spots = path.map(((column, row)) => Spot { column, row })
  for k in 1..spots.size { @stroke(tool, spots[k - 1], spots[k]) }
}

fn Rock.dab(edit self, tool: Tool, center: Spot) {
  for down in -longest_reach..=longest_reach {
    for across in -longest_reach..=longest_reach {
      if across * across + down * down > tool.reach_squared { continue }
      place = grid.place_at(center.column + across, center.row + down) else continue
      @blocks[place] = @blocks[place].worked_with(tool)
    }
  }
}

fn Block.worked_with(self, tool: Tool) -> Block {
  match tool {
    :throat | :chamber => Block { ..self, is_open: true }
    :fill => Block {}
    :heat => Block { ..self, material: :hot_rock }
    :gravel => Block { ..self, material: :wet_gravel }
  }
}

// There are six kinds of block. Links and kept parks hold these numbers, so they can't change.
pub type BlockCode = u8 where it < 6

pub fn Block.code(self) -> BlockCode {
  material: u8 = match @material {
    :stone => 0
    :hot_rock => 2
    :wet_gravel => 4
  }

  material + (if @is_open { 1 } else { 0 })
}

pub fn Block.from_code(code: BlockCode) -> Block {
  claim result.code() == code

  material: Material = if code < 2 { :stone } else if code < 4 { :hot_rock } else { :wet_gravel }
  Block { material, is_open: code % 2 == 1 }
}

// Three blocks go in each byte, as the digits of a number in base six.
pub fn Rock.to_bytes(self) -> List<u8> {
  claim Rock.from_bytes(result) == self

  List.filled_by(
    cell_count / 3,
    k => @blocks[3 * k].code() * 36 + @blocks[3 * k + 1].code() * 6 + @blocks[3 * k + 2].code(),
  )
}

pub fn Rock.from_bytes(bytes: [u8]) -> Rock? {
  if bytes.size != cell_count / 3 or bytes.any(byte => byte >= 216) { return none }
  Rock {
    blocks: List.filled_by(cell_count, place => {
      unit: u8 = if place % 3 == 0 { 36 } else if place % 3 == 1 { 6 } else { 1 }
      Block.from_code(bytes[place / 3] / unit % 6)
    }),
  }
}
