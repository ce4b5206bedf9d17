// The slice of ground that can be carved. Each cell is a meter on a side, and row 0 is at the
// surface.

pub const columns = 132
pub const rows = 36
pub const cell_count = columns * rows

pub type Column = Int where 0 <= it < columns

// Cells are numbered along each row, from the top left.
pub type Place = Int where 0 <= it < cell_count

pub fn place_at(column: Int, row: Int) -> Place? {
  if 0 <= column < columns and 0 <= row < rows { row * columns + column } else { none }
}

pub fn column_of(place: Place) -> Column { place % columns }
pub fn row_of(place: Place) -> Int { place / columns }

pub fn above(place: Place) -> Place? { Place.of(place - columns) }
pub fn below(place: Place) -> Place? { Place.of(place + columns) }
pub fn left_of(place: Place) -> Place? { place_at(column_of(place) - 1, row_of(place)) }
pub fn right_of(place: Place) -> Place? { place_at(column_of(place) + 1, row_of(place)) }

pub fn neighbors(place: Place) -> [Place?; 4] {
  [above(place), below(place), left_of(place), right_of(place)]
}

expect neighbors(0) == [none, columns, none, 1]
expect neighbors(cell_count - 1) == [cell_count - 1 - columns, none, cell_count - 2, none]
expect right_of(columns - 1) is none
