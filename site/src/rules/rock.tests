fn spot_of(place: Place) -> Spot {
  Spot { column: grid.column_of(place), row: grid.row_of(place) }
}

fn reachable_from(rock: Rock, start: Place) -> Set<Place> {
  var reached = Set<Place>(), waiting: List<Place> = [start]
  while waiting.pop() is some(place) {
    if reached.has(place) or not rock.is_open(place) { continue }
    reached.add(place)
    waiting.extend(grid.neighbors(place).filter_map(neighbor => neighbor))
  }

  reached
}

test "a throat joins its two ends, and is one cell wide" (from: Place, to: Place) {
  (start, end) = (spot_of(from), spot_of(to))
  var rock = Rock()
  rock.stroke(:throat, start, end)
  expect reachable_from(rock, from).has(to)
  length = (start.column - end.column).abs() + (start.row - end.row).abs() + 1
  expect rock.blocks.count(block => block.is_open) == length
}

test "a chamber at the edge doesn't wrap around to the other side" {
  var rock = Rock()
  rock.stroke(:chamber, Spot { column: -9, row: 10 }, Spot { column: 0, row: 10 })
  expect rock.blocks.count(block => block.is_open) == 13
}

test "carving keeps hot rock hot, and filling makes plain stone" {
  var rock = Rock()
  for tool in [Tool.heat, :throat] { rock.stroke(tool, spot_of(500), spot_of(500)) }
  expect rock.blocks[500] == Block { material: :hot_rock, is_open: true }
  rock.stroke(:fill, spot_of(500), spot_of(500))
  expect rock.blocks[500] == Block { material: :stone, is_open: false }
}

test "the sky isn't a wall" {
  var rock = Rock()
  rock.stroke(:throat, Spot { column: 0, row: 0 }, Spot { column: 0, row: 1 })
  expect (rock.walls_around(0), rock.walls_around(grid.columns)) == (2, 3)
}
