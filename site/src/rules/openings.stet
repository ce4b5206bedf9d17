// The runs of open cells in the top row, each of which is a vent's mouth.
import ./grid { Column, columns }
import ./rock { Rock }

// Whether these columns are open at the surface, and have rock or the edge of the grid on each
// side.
pub spec fn is_opening(first: Column, last: Column, rock: Rock) -> Bool {
  first <= last
    and (every column in first..last + 1 { rock.blocks[column].is_open })
    and (first == 0 or not rock.blocks[first - 1].is_open)
    and (last == columns - 1 or not rock.blocks[last + 1].is_open)
}

// Returns the first and last column of each, from left to right.
pub fn find(rock: Rock) -> List<(Column, Column)> {
  claim every (first, last) in result { is_opening(first, last, rock) }
  claim every k in 1..result.size { result[k - 1].1 < result[k].0 }
  claim every column in 0..columns {
    if rock.blocks[column].is_open {
      any (first, last) in result { first <= column <= last }
    }
  }

  var runs = List<(Column, Column)>()
  for column in 0..columns {
    invariant every (first, last) in runs {
      first <= last < column
        and (every inside in first..last + 1 { rock.blocks[inside].is_open })
        and (first == 0 or not rock.blocks[first - 1].is_open)
        and (last == column - 1 or not rock.blocks[last + 1].is_open)
    }

    invariant every k in 1..runs.size { runs[k - 1].1 < runs[k].0 }
    invariant if column > 0 and rock.blocks[column - 1].is_open { runs.last()?.1 == column - 1 }

    if not rock.is_open(column) { continue }
    if rock.is_open(grid.left_of(column)) {
      runs[runs.size - 1].1 = column
    } else {
      runs.push((column, column))
    }
  }

  runs
}
