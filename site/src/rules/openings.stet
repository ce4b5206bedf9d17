// The runs of open cells in the top row, each of which is a vent's mouth.
import ./grid { Column, Place, cell_count, columns, rows }
import ./rock { Rock }

// Whether these columns are open at the surface, and have rock or the edge of the grid on each
// side.
pub spec fn is_opening(first: Column, last: Column, rock: Rock) -> Bool {
  first <= last
    and (every column in first..last + 1 { rock.blocks[column].is_open })
    and (first == 0 or not rock.blocks[first - 1].is_open)
    and (last == columns - 1 or not rock.blocks[last + 1].is_open)
}

// Returns the first and last column of each, from left to right.
pub fn find(rock: Rock) -> List<(Column, Column)> {
  claim every (first, last) in result { is_opening(first, last, rock) }
  claim every k in 1..result.size { result[k - 1].1 < result[k].0 }
  claim every column in 0..columns {
    if rock.blocks[column].is_open {
      any (first, last) in result { first <= column <= last }
    }
  }

  var runs = List<(Column, Column)>()
  for column in 0..columns {
    invariant every (first, last) in runs {
      first <= last < column
        and (every inside in first..last + 1 { rock.blocks[inside].is_open })
        and (first == 0 or not rock.blocks[first - 1].is_open)
        and (last == column - 1 or not rock.blocks[last + 1].is_open)
    }

    invariant every k in 1..runs.size { runs[k - 1].1 < runs[k].0 }
    invariant if column > 0 and rock.blocks[column - 1].is_open { runs.last()?.1 == column - 1 }

    if not rock.is_open(column) { continue }
    if rock.is_open(grid.left_of(column)) {
      runs[runs.size - 1].1 = column
    } else {
      runs.push((column, column))
    }
  }

  runs
}

// The deepest row that a cell's passages lead to, and the fewest steps that it takes to get there.
// Solid rock leads to row -1.
pub data Sounding { row: Int, steps: Int } where row >= -1

pub type Soundings = List<Sounding> where it.size == columns

// One for each column of the surface.
pub fn soundings(rock: Rock) -> Soundings {
  var found = List.filled(cell_count, Sounding { row: -1, steps: 0 })
  for row in reverse 0..rows {
    var waiting = Deque<(Place, Int)>()
    for column in 0..columns { waiting.push_back((Place(row * columns + column), 0)) }
    while waiting.pop_front() is some((place, steps)) {
      if not rock.is_open(place) or found[place].row >= 0 { continue }
      found[place] = Sounding { row, steps }
      for neighbor in grid.neighbors(place) {
        if neighbor is some(next) { waiting.push_back((next, steps + 1)) }
      }
    }
  }

  found.truncate(columns)
  found
}
