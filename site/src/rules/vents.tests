fn spans(vents: Vents) -> List<(Int, Int, Int)> {
  vents.all.map(vent => (vent.id, Int(vent.first), Int(vent.last)))
}

test "a vent keeps its identity as it's widened, merged and split" {
  var rock = Rock()
  rock.trace(:throat, [(0, 0), (0, 5)])
  rock.trace(:throat, [(4, 0), (5, 0)])
  var vents = Vents(rock)
  expect spans(vents) == [(0, 0, 0), (1, 4, 5)]
  expect vents.all.map(vent => vent.name) == ["New Vent", "Nameless Vent"]

  rock.trace(:throat, [(0, 0), (columns - 1, 0)])
  vents.follow(rock)
  expect spans(vents) == [(0, 0, columns - 1)]

  rock.trace(:fill, [(9, 0), (9, 0)])
  vents.follow(rock)
  expect spans(vents) == [(0, 0, 7), (2, 11, columns - 1)]
}
