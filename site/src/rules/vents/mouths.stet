// Follows the vents' mouths as the rock is recarved, and decides which keeps each record.
part of vents

pub fn Vents.new(rock: Rock) -> Vents {
  claim watch_over(result.all, rock)

  var vents = Vents {}
  vents.follow(rock)
  vents
}

// Finds the vents after the rock has changed. One that's widened or narrowed keeps its record, and
// where several are joined, the one that has been watched longest does.
pub fn Vents.follow(edit self, rock: Rock) {
  claim watch_over(@all, rock)

  // Each vent is either one that was there before, or a new one with a blank record and no words.
  claim every vent in @all { was_among(vent, old @all) or is_new(vent, old @next_id) }

  // A record never goes to one part of a mouth if another that's still open has erupted since.
  claim every was in old @all {
    every vent in @all { follows_eruptions(was, vent, rock) }
  }

  // Words never pass to another vent, or leave one that lives on.
  claim keep_their_words(old @all, @all)

  // A vent that's only widened is never swapped for one with a shorter record, whatever it meets.
  claim every was in old @all {
    every vent in @all { keeps_up_with(was, vent) }
  }

  (runs, soundings) = (openings.find(rock), openings.soundings(rock))
  var former = replace(edit @all, [])
  for done, (first, last) in runs {
    invariant @all.size == done and every k in 0..done { (@all[k].first, @all[k].last) == runs[k] }
    invariant ids_differ(@all) and ids_differ(former)
    invariant every vent in @all {
      vent.id < @next_id and (was_among(vent, old @all) or is_new(vent, old @next_id))
    }

    invariant every vent in former {
      vent.id < @next_id and any was in old @all { identical(was, vent) }
    }

    invariant every vent in @all {
      vent.name.is_empty() or every other in former { other.name != vent.name }
    }

    invariant every was in old @all {
      (done > 0 and was.first <= runs[done - 1].1) or any vent in former { identical(was, vent) }
    }

    invariant every was in old @all {
      every vent in @all { keeps_up_with(was, vent) }
    }

    invariant every was in old @all {
      every vent in @all { follows_eruptions(was, vent, rock) }
    }

    if eldest_in(first, last, former, rock, soundings) is some(same) {
      was = former.remove(same)
      outlets = outlets_across(first, last, was.outlets)
      @all.push(Vent { ..was, first, last, outlets })
    } else {
      outlets = outlets_across(first, last, [])
      @all.push(Vent { id: @next_id, first, last, outlets })
      @next_id += 1
    }
  }

  name_the_unnamed(edit @all)
}

// An outlet for each column, which is the former one if there was one.
fn outlets_across(first: Column, last: Column, former: [Outlet]) -> List<Outlet> {
  require first <= last
  claim are_across(result, first, last)

  List.filled_by(last - first + 1, k => {
    column = Column(first + k)
    former.first_where(outlet => outlet.column == column) else Outlet { column }
  })
}

// Of the vents that could live on in this opening, finds the one with the longest record.
fn eldest_in(first: Column, last: Column, vents: [Vent], rock: Rock, soundings: Soundings) -> Int? {
  claim is_eldest(result, first, last, vents, rock, soundings)

  var eldest: Int? = none
  for k, vent in vents {
    if not vent.lives_on_in(first, last, rock, soundings) { continue }
    if eldest is some(best) and vents[best].record.age >= vent.record.age { continue }
    eldest = k
  }

  eldest
}

fn Vent.lives_on_in(self, first: Column, last: Column, rock: Rock, soundings: Soundings) -> Bool {
  @record_column(rock, soundings) is some(column) and first <= column <= last
}

// The column that a vent's record goes with. Of those that are still open, it's the last to have
// erupted, and then the one with the shortest way to the deepest passage.
fn Vent.record_column(self, rock: Rock, soundings: Soundings) -> Column? {
  claim (result is none) == @outlets.is_empty()
  claim if result is some(column) { erupted_last_at(self, column, rock) }

  @outlets.min_by(outlet => {
    sounding = soundings[outlet.column]
    (not rock.blocks[outlet.column].is_open, outlet.idleness, -sounding.row, sounding.steps)
  })?.column
}

// Whether there's one vent for each of the rock's openings, from left to right.
pub spec fn watch_over(vents: [Vent], rock: Rock) -> Bool {
  (every vent in vents { is_opening(vent.first, vent.last, rock) })
    and (every k in 1..vents.size { vents[k - 1].last < vents[k].first })
    and (every column in 0..columns {
      if rock.blocks[column].is_open {
        any vent in vents { vent.first <= column <= vent.last }
      }
    })
}

// Whether a vent is one of these, and has only been widened or narrowed.
spec fn was_among(vent: Vent, vents: [Vent]) -> Bool {
  any was in vents {
    was.first <= vent.last
      and vent.first <= was.last
      and was.id == vent.id
      and was.name == vent.name
      and was.words == vent.words
      and was.record.seen == vent.record.seen
  }
}

spec fn is_new(vent: Vent, next_id: Int) -> Bool {
  vent.id >= next_id and vent.record.age == 0 and vent.words.is_empty()
}

spec fn follows_eruptions(was: Vent, vent: Vent, rock: Rock) -> Bool {
  if vent.id == was.id {
    any column in vent.first..vent.last + 1 { erupted_last_at(was, column, rock) }
  }
}

// Whether this is one of a vent's columns, and no other that's open has erupted since.
spec fn erupted_last_at(vent: Vent, column: Int, rock: Rock) -> Bool {
  any own in vent.outlets {
    own.column == column and every other in vent.outlets {
      if rock.blocks[other.column].is_open { own.idleness <= other.idleness }
    }
  }
}

// Whether each vent has just the words that it had before, or none if it wasn't there.
pub spec fn keep_their_words(before: [Vent], after: [Vent]) -> Bool {
  every vent in after {
    (every was in before {
      if was.id == vent.id { was.words == vent.words }
    }) and (vent.words.is_empty() or any was in before { was.id == vent.id })
  }
}

spec fn keeps_up_with(was: Vent, vent: Vent) -> Bool {
  if vent.first <= was.first and was.last <= vent.last { vent.record.age >= was.record.age }
}

spec fn is_eldest(
  found: Int?,
  first: Column,
  last: Column,
  vents: [Vent],
  rock: Rock,
  soundings: Soundings,
) -> Bool {
  k = found else return every vent in vents { not vent.lives_on_in(first, last, rock, soundings) }
  0 <= k < vents.size
    and vents[k].lives_on_in(first, last, rock, soundings)
    and every vent in vents {
      if vent.lives_on_in(first, last, rock, soundings) { vent.record.age <= vents[k].record.age }
    }
}
