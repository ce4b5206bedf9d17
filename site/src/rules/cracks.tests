import ./rock { Tool }

// The model is a log of all that has been done, in which a crack works as the throat tool does. The
// rock is what the log makes, and an Undo strikes some of it out.
type Author = stroke(Int) | crack(Place)
data Work { author: Author, tool: Tool, place: Place }

fn replay(log: [Work]) -> Rock {
  var rock = Rock()
  for work in log {
    rock.put(work.place, worked(rock.blocks[work.place], work.tool))
  }

  rock
}

fn worked(block: Block, tool: Tool) -> Block {
  match tool {
    :throat | :chamber => Block { ..block, is_open: true }
    :fill => Block {}
    :heat => Block { ..block, material: :hot_rock }
    :gravel => Block { ..block, material: :wet_gravel }
  }
}

fn strike_out(edit log: List<Work>, stroke: Int) {
  before = replay(log)
  log.retain(work => work.author != :stroke(stroke))
  for _ in 0..5 {
    after = replay(log)
    for k in reverse 0..log.size {
      is_closed =
        log[k].author is :crack(began) and before.is_open(began) and not after.is_open(began)
      if is_closed and not has_filled(log[k..], log[k].place) { log.remove(k) }
    }
  }
}

fn has_filled(log: [Work], place: Place) -> Bool {
  log.any(work => work.tool == :fill and work.place == place)
}

// All of it happens in one column of five cells, so that strokes and cracks often meet.
type Row = Int where 0 <= it < 5
type Step = begin(Tool, Row) | go_on(Row) | crack(Row, Row) | undo

fn check_against_log(steps: [Step]) {
  var rock = Rock(), cracks = Cracks(), strokes = List<(Tool, Stroke)>(), log = List<Work>()
  var has_recarved = false
  for step in steps + List.filled(steps.size, Step.undo) {
    if step is :begin(tool, _) { strokes.push((tool, Stroke())) }
    match step {
      :begin(_, row) | :go_on(row) => {
        (tool, place) = (strokes.last()?.0 else continue, Place(row * grid.columns))
        before = copy rock
        rock.put(place, worked(before.blocks[place], tool))
        strokes[strokes.size - 1].1.extend(before, rock, cracks)
        cracks.follow(rock)
        if rock.is_open(place) and not before.is_open(place) and has_filled(log, place) {
          has_recarved = true
        }

        if rock != before {
          log.push(Work { author: :stroke(strokes.size), tool, place })
        }
      }
      :crack(from, to) => {
        began = Place(from * grid.columns)
        if not rock.is_open(began) { continue }
        for row in reverse to..from {
          place = Place(row * grid.columns)
          cracks.extend(began, place, rock)
          rock.put(place, worked(rock.blocks[place], :throat))
          log.push(Work { author: :crack(began), tool: :throat, place })
        }
      }
      :undo => {
        (_, stroke) = strokes.pop() else continue
        rock = cracks.take_back(stroke, rock)
        strike_out(edit log, strokes.size + 1)
      }
    }

    expect rock == replay(log)
  }

  // Undoing a recarving can close a crack while a piece of it is plugged, and that piece comes back
  // when the plug is undone.
  expect has_recarved or rock == Rock()
}

test "strokes, cracks and undos agree with a log of them" (steps: List<Step>) {
  check_against_log([Step.begin(:throat, 4)] + steps)
}

const meetings: List<List<Step>> = [
  // A crack runs through a plug, through hot rock, and through a later passage.
  [:begin(:throat, 2), :begin(:throat, 4), :begin(:fill, 2), :crack(4, 0)],
  [:begin(:throat, 4), :begin(:heat, 2), :crack(4, 0)],
  [:begin(:throat, 4), :begin(:throat, 2), :crack(4, 0)],
  // One crack begins in another, and so closes with it.
  [:begin(:throat, 4), :crack(4, 2), :crack(2, 0)],
  // A stroke fills a cell both before and after it cracks.
  [:begin(:heat, 2), :begin(:throat, 4), :begin(:fill, 2), :crack(4, 0), :go_on(2)],
  // A crack's beginning is filled and carved again, and undoing that closes the crack.
  [:begin(:throat, 4), :crack(4, 0), :begin(:fill, 2), :go_on(4), :begin(:throat, 4)],
  [:begin(:throat, 4), :crack(4, 0), :begin(:fill, 4), :begin(:gravel, 0), :begin(:throat, 4)],
  [:begin(:throat, 4), :crack(4, 1), :crack(1, 0), :begin(:fill, 1), :go_on(4), :begin(:throat, 4)],
]

test "they agree where strokes and cracks meet" {
  check_against_log(meetings[each(0..meetings.size)])
}
