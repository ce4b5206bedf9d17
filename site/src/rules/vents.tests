// What the tests of the parts share.

fn lone_vent() -> Vents {
  var rock = Rock()
  rock.trace(:throat, [(0, 0), (0, 5)])
  Vents(rock)
}

// Has the vent show each sample for so many seconds, and returns the characters that it's given in
// that time, in order.
fn Vents.play(edit self, parts: [(Sample, Int)]) -> List<Character> {
  var given = List<Character>()
  for (sample, seconds) in parts {
    for _ in 0..seconds * samples_per_second {
      name = copy @all[0].name
      @all[0].note(sample)
      name_the_unnamed(edit @all)
      if @all[0].name != name { given.push(@all[0].character) }
    }
  }

  given
}
