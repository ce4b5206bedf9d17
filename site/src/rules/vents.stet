// The openings at the surface, each of which is watched and named.
import bytes { Bytes }
import ./boiling { degree }
import ./cell { Cell, expansion, full }
import ./characters { Character }
import ./flow { Discharge, is_total_of }
import ./grid { Column, columns }
import ./hindsight
import ./history {
  earns, ends_in_endless_jet, has_kept_on, has_kept_under, has_lapsed, has_stopped, is_geyser,
  is_jet, is_true_to_outflow, lately, spent,
}
import ./judging
import ./naming { is_name_for, plain_name }
import ./openings { Soundings, is_opening }
import ./record {
  Activity, Record, Sample, least_eruption_height, least_spray_height, longest_rest,
  samples_per_second,
}
import ./rock { Rock }
import ./timing { ticks_per_second }

const ticks_per_sample = ticks_per_second / samples_per_second

// Fewer grams of steam than this in a sample are only a wisp.
const least_steam = 1500

const temperatures_kept = 30 * samples_per_second

type Rest = Int where 0 <= it <= longest_rest

// One column of a vent's mouth. It's watched as if it were a vent by itself, since a wide mouth may
// boil over in one place and be cold and still in the rest. `rest` counts the samples since it last
// erupted, up to four minutes. While its vent has no eruptions, any spray counts as one.
pub type Outlet {
  pub readonly column: Column,
  pub readonly outflow: Discharge = Discharge {},
  pub readonly latest: Sample = Sample { activity: :dry },
  unrecorded: Discharge = Discharge {},
  temperatures: List<Int> = [],
  rest: Rest = longest_rest,
}

pub Outlet is Bytes

// Over the last half minute.
pub fn Outlet.mean_celsius(self) -> Int { @temperatures.sum() / max(@temperatures.size, 1) }

// In meters from the left edge of the grid.
pub fn Outlet.center(self) -> F64 { F64(@column) + 0.5 }

// A vent is a run of open cells in the top row, from column `first` to column `last`. `outflow` is
// what left it in the latest tick, and `unrecorded` is all that has left since the latest sample.
// `absence` counts the samples since it last looked like its `character`. `words` are the
// visitor's, and begin its `name` unless they're empty.
pub type Vent {
  pub readonly id: Int,
  pub readonly first: Column,
  pub readonly last: Column,
  pub readonly record: Record = Record(),
  pub readonly character: Character = :unknown,
  pub readonly name: Text = "",
  pub readonly words: Text = "",
  pub readonly outflow: Discharge = Discharge {},
  pub readonly outlets: List<Outlet>,
  unrecorded: Discharge = Discharge {},
  absence: Int = 0,
}
  claim @name.is_empty() or is_name_for(@name, @character, @words)
  // It's a geyser just when its eruptions make it one, and `Record` ties those to its samples.
  claim (@character.kind == :geyser) == is_geyser(@record.eruptions, @record.seen)
  // However long a name is kept, no sign says geyser until a jet has stopped within three minutes.
  claim if @character.kind == :geyser {
    any eruption in @record.eruptions {
      eruption.end + 10 < @record.age and eruption.end - eruption.start <= 900
    }
  }
  // No vent is a geyser after four minutes without a jet.
  claim if @character.kind == :geyser { not has_lapsed(@record.seen) }
  // No sign says quiet pool or dry hole within twenty seconds of a jet.
  claim if @character.kind is :pool | :hole { not lately(@record.seen, 20).any(is_jet) }
  // Any other name is earned now, or was earned less than two minutes ago.
  claim 0 <= @absence <= @record.age
    and earns(@character, @record.seen[..@record.age - if @absence < 600 { @absence } else { 0 }])
  // An endless jet is a steam vent or a spouter at once.
  claim if ends_in_endless_jet(@record.eruptions, @record.seen) {
    @character == if @record.is_jet_steam { :loud_steam } else { :spouter }
      and earns(@character, @record.seen)
  }
  // A pool or a hole loses its name to steady steam, and a hole to standing water.
  claim if @character.kind is :pool | :hole { spent(@record.seen, :steaming, 20) < 90 }
  claim if @character.kind == :hole { spent(@record.seen, :brimming, 20) < 75 }
  // Only a vent that's new, or has just had a jet, is still being watched.
  claim if @character.kind == :unknown {
    @record.age <= 200 or lately(@record.seen, 20).any(is_jet)
  }

pub data KeptVent {
  id: Int,
  first: Column,
  last: Column,
  record: Record,
  character: Character,
  name: Text,
  words: Text = "",
  outflow: Discharge,
  outlets: List<Outlet>,
  unrecorded: Discharge,
  absence: Int,
}

pub KeptVent is Bytes { removed = ["throat"] }

// A vent is only read back if its own record has earned its name.
pub Vent is StandIn {
  fn stand_in(self) -> KeptVent {
    // No true vent is refused.
    claim hindsight.suits(result.character, result.absence, result.record)
    claim result.name.is_empty() or is_name_for(result.name, result.character, result.words)

    Vent {
      id,
      first,
      last,
      record,
      character,
      name,
      words,
      outflow,
      outlets,
      unrecorded,
      absence,
    } = self

    KeptVent {
      id,
      first,
      last,
      record,
      character,
      name,
      words,
      outflow,
      outlets,
      unrecorded,
      absence,
    }
  }

  fn from_stand_in(take kept: KeptVent) -> Vent? {
    KeptVent {
      id,
      first,
      last,
      record,
      character,
      name,
      words,
      outflow,
      outlets,
      unrecorded,
      absence,
    } = take kept

    if not name.is_empty() and not hindsight.may_be_called(character, words, name) { return none }
    if not hindsight.may_hold(character, absence, record) { return none }
    Vent { id, first, last, record, character, name, words, outflow, outlets, unrecorded, absence }
  }
}

// Three minutes of doing one thing leave a vent only the kind that goes with it, unless it's a
// geyser whose own wait hasn't run out.
pub proof fn a_lasting_change_is_named(vent: Vent) {
  spec kind = vent.character.kind
  spec seen = vent.record.seen
  claim if has_kept_on(seen, :dry, false) and has_kept_under(seen, 1) { kind is :hole | :geyser }
  claim if has_kept_on(seen, :brimming, false) and has_kept_under(seen, 8) {
    kind is :pool | :geyser
  }

  claim if has_kept_on(seen, :steaming, false) { kind is :steam_vent | :geyser }
  claim if has_kept_on(seen, :steaming, true) { kind is :steam_vent | :geyser }
  claim if has_kept_on(seen, :spouting, true) { kind is :spouter | :geyser }

  prove if has_kept_on(seen, :steaming, true) or has_kept_on(seen, :spouting, true) {
    kind == :geyser or ends_in_endless_jet(vent.record.eruptions, seen)
  }

  prove if has_kept_on(seen, :steaming, true) {
    every seconds in 20..121 { spent(seen, :steaming, seconds) == 5 * seconds }
  }

  prove if has_kept_on(seen, :spouting, true) {
    every seconds in 20..121 { spent(seen, :steaming, seconds) == 0 }
  }
}

pub fn Vent.width(self) -> Int { @last - @first + 1 }

// In meters from the left edge of the grid.
pub fn Vent.center(self) -> F64 { F64(@first + @last + 1) / 2.0 }

pub fn Vent.latest(self) -> Sample { @record.samples.last() else Sample { activity: :dry } }

// The air slows a fast jet more than a slow one, so its height grows only in step with its speed.
pub fn jet_meters(speed: F64) -> F64 { speed * 0.35 }

// Adds up what left each of its columns in one tick.
fn Vent.collect(edit self, discharges: [Discharge]) {
  proved require discharges.size == columns, @first <= @last
  claim is_total_of(@outflow, discharges[@first..@last + 1])
  claim is_total_of(@unrecorded, [old @unrecorded, @outflow])
  claim identical(self, Vent {
    ..old self,
    outflow: @outflow,
    unrecorded: @unrecorded,
    outlets: @outlets,
  })

  claim @outlets.size == old @outlets.size
  claim every k, outlet in @outlets {
    outlet.column == (old @outlets)[k].column
      and identical(outlet.outflow, discharges[outlet.column])
  }

  @outflow = Discharge {}
  for column in @first..=@last { @outflow.add(discharges[column]) }
  @unrecorded.add(@outflow)
  for edit outlet in @outlets {
    outlet.outflow = discharges[outlet.column]
    outlet.unrecorded.add(outlet.outflow)
  }
}

spec fn Outlet.is_as_hot_as(self, cells: [Cell]) -> Bool {
  require cells.size >= columns

  @latest.celsius == cells[@column].temperature() / 1000
}

// Whether a vent has made one sample of all that it was holding.
spec fn has_sampled(was: Vent, vent: Vent, cells: [Cell]) -> Bool {
  require cells.size >= columns, was.first <= was.last

  vent.record.seen == was.record.seen + [sample_of(was.unrecorded, cells[was.first..was.last + 1])]
    and vent.name == (if vent.character == was.character { was.name } else { "" })
    and (vent.id, vent.first, vent.last) == (was.id, was.first, was.last)
    and is_true_to_outflow(vent.character.kind, vent.record.seen)
    and vent.words == was.words
    and identical(vent.outflow, was.outflow)
    and vent.unrecorded == Discharge {}
}

fn Vent.take_sample(edit self, cells: [Cell]) {
  proved require cells.size >= columns, @first <= @last
  claim has_sampled(old self, self, cells)
  claim every outlet in @outlets { outlet.is_as_hot_as(cells) }

  @note(sample_of(replace(edit @unrecorded, Discharge {}), cells[@first..@last + 1]))
  has_eruptions = not @record.eruptions.is_empty()
  least_height = if has_eruptions { least_eruption_height } else { least_spray_height }
  for edit outlet in @outlets {
    outlet.latest = sample_of(replace(edit outlet.unrecorded, Discharge {}), [cells[outlet.column]])
    outlet.rest = min(outlet.rest + 1, longest_rest)
    if outlet.latest.height >= least_height { outlet.rest = 0 }
    outlet.temperatures.push(outlet.latest.celsius)
    if outlet.temperatures.size > temperatures_kept { outlet.temperatures.remove(0) }
  }
}

// `out` is all that has left a vent since its latest sample, and `mouth` is its cells in the top
// row.
fn sample_of(out: Discharge, mouth: [Cell]) -> Sample {
  require not mouth.is_empty()

  claim if mouth is [cell] { result.celsius == cell.temperature() / 1000 }

  // No water leaves unnoticed.
  claim if out.water > 0 { result.height > 0 and result.activity != :dry }

  // Heat alone is never taken for a jet or for steam.
  claim if out.water == 0 and out.steam == 0 {
    result.height == 0
      and result.activity
        == if mouth[(mouth.size - 1) / 2].water > 250_000 { :brimming } else { :dry }
  }

  middle = mouth[(mouth.size - 1) / 2]
  has_jet = out.water + out.steam * expansion > full / 5
  thrown = if has_jet { (jet_meters(out.speed) * 10.0).to_int_clamped() } else { 0 }
  height = if out.water > 0 { max(thrown, 1) } else { thrown }
  activity: Activity = if out.steam > least_steam and out.steam * 5 > out.water {
    :steaming
  } else if height >= least_eruption_height {
    :spouting
  } else if middle.water > full / 4 or out.water > 0 {
    :brimming
  } else {
    :dry
  }

  // Hot water may come up anywhere in a wide mouth, and leave the rest of it cold.
  hottest = mouth.map(cell => cell.temperature()).max() else panic("a mouth has a cell")
  Sample { activity, height, celsius: hottest / degree }
}

// A vent whose character changes loses its name, and `Vents` gives it another.
fn Vent.note(edit self, sample: Sample) {
  claim @record.seen == old @record.seen + [sample]
  claim @name == if @character == old @character { old @name } else { "" }

  // This isn't a claim of the type, since a park that an older program kept may not meet it yet.
  claim is_true_to_outflow(@character.kind, @record.seen)

  // A geyser stays one through a later jet, until that's endless.
  claim if old @character.kind == :geyser
      and @record.eruptions.last() is some(jet)
      and not has_stopped(jet, @record.seen) {
    @character.kind == :geyser or ends_in_endless_jet(@record.eruptions, @record.seen)
  }

  @record.add(sample)
  seen = judging.character_of(@record)
  @absence = if seen == @character or judging.nearly_suits(@character, @record) {
    0
  } else {
    @absence + 1
  }

  if seen == @character or judging.keeps(@character, seen, @absence, @record) { return }
  (@character, @name, @absence) = (seen, "", 0)
}

// `all` runs from left to right.
pub type Vents { pub readonly all: List<Vent> = [], next_id: Int = 0, ticks: Int = 0 }
  // Every vent has a name that goes with its character and its words, and no two have the same one.
  claim every vent in @all {
    not vent.name.is_empty() and is_name_for(vent.name, vent.character, vent.words)
  }
  // allow(slow-guard): there are at most 66 vents.
  claim names_differ(@all)
  claim every vent in @all { vent.first <= vent.last }
  claim every vent in @all { are_across(vent.outlets, vent.first, vent.last) }
  // The page tells vents apart by their ids.
  // allow(slow-guard): there are at most 66 vents.
  claim ids_differ(@all) and every vent in @all { vent.id < @next_id }

pub Vents is Bytes

// Whether there's one outlet for each of these columns, in order.
spec fn are_across(outlets: [Outlet], first: Column, last: Column) -> Bool {
  outlets.size == last - first + 1 and every k, outlet in outlets { outlet.column == first + k }
}

spec fn ids_differ(vents: [Vent]) -> Bool {
  every later in 0..vents.size {
    every k in 0..later { vents[k].id != vents[later].id }
  }
}

// Whether there's one vent for each of the rock's openings, from left to right.
pub spec fn watch_over(vents: [Vent], rock: Rock) -> Bool {
  (every vent in vents { is_opening(vent.first, vent.last, rock) })
    and (every k in 1..vents.size { vents[k - 1].last < vents[k].first })
    and (every column in 0..columns {
      if rock.blocks[column].is_open {
        any vent in vents { vent.first <= column <= vent.last }
      }
    })
}

// Whether no two vents share a name. Any number may be waiting for one.
spec fn names_differ(vents: [Vent]) -> Bool {
  every later in 0..vents.size {
    every k in 0..later {
      vents[k].name.is_empty() or vents[k].name != vents[later].name
    }
  }
}

pub fn Vents.new(rock: Rock) -> Vents {
  claim watch_over(result.all, rock)

  var vents = Vents {}
  vents.follow(rock)
  vents
}

// Finds the vents after the rock has changed. One that's widened or narrowed keeps its record, and
// where several are joined, the one that has been watched longest does.
pub fn Vents.follow(edit self, rock: Rock) {
  claim watch_over(@all, rock)

  // Each vent is either one that was there before, or a new one with a blank record and no words.
  claim every vent in @all { was_among(vent, old @all) or is_new(vent, old @next_id) }

  // A record never goes to one part of a mouth if another that's still open has erupted since.
  claim every was in old @all {
    every vent in @all { follows_eruptions(was, vent, rock) }
  }

  // Words never pass to another vent, or leave one that lives on.
  claim keep_their_words(old @all, @all)

  // A vent that's only widened is never swapped for one with a shorter record, whatever it meets.
  claim every was in old @all {
    every vent in @all { keeps_up_with(was, vent) }
  }

  (runs, soundings) = (openings.find(rock), openings.soundings(rock))
  var former = replace(edit @all, [])
  for done, (first, last) in runs {
    invariant @all.size == done and every k in 0..done { (@all[k].first, @all[k].last) == runs[k] }
    invariant ids_differ(@all) and ids_differ(former)
    invariant every vent in @all {
      vent.id < @next_id and (was_among(vent, old @all) or is_new(vent, old @next_id))
    }

    invariant every vent in former {
      vent.id < @next_id and any was in old @all { identical(was, vent) }
    }

    invariant every vent in @all {
      vent.name.is_empty() or every other in former { other.name != vent.name }
    }

    invariant every was in old @all {
      (done > 0 and was.first <= runs[done - 1].1) or any vent in former { identical(was, vent) }
    }

    invariant every was in old @all {
      every vent in @all { keeps_up_with(was, vent) }
    }

    invariant every was in old @all {
      every vent in @all { follows_eruptions(was, vent, rock) }
    }

    if eldest_in(first, last, former, rock, soundings) is some(same) {
      was = former.remove(same)
      outlets = outlets_across(first, last, was.outlets)
      @all.push(Vent { ..was, first, last, outlets })
    } else {
      outlets = outlets_across(first, last, [])
      @all.push(Vent { id: @next_id, first, last, outlets })
      @next_id += 1
    }
  }

  rename(edit @all)
}

// An outlet for each column, which is the former one if there was one.
fn outlets_across(first: Column, last: Column, former: [Outlet]) -> List<Outlet> {
  require first <= last
  claim are_across(result, first, last)

  List.filled_by(last - first + 1, k => {
    column = Column(first + k)
    former.first_where(outlet => outlet.column == column) else Outlet { column }
  })
}

// Of the vents whose throats are in this opening, finds the one with the longest record.
fn eldest_in(first: Column, last: Column, vents: [Vent], rock: Rock, soundings: Soundings) -> Int? {
  claim is_eldest(result, first, last, vents, rock, soundings)

  var eldest: Int? = none
  for k, vent in vents {
    if not vent.lives_on_in(first, last, rock, soundings) { continue }
    if eldest is some(best) and vents[best].record.age >= vent.record.age { continue }
    eldest = k
  }

  eldest
}

spec fn is_eldest(
  found: Int?,
  first: Column,
  last: Column,
  vents: [Vent],
  rock: Rock,
  soundings: Soundings,
) -> Bool {
  k = found else return every vent in vents { not vent.lives_on_in(first, last, rock, soundings) }
  0 <= k < vents.size
    and vents[k].lives_on_in(first, last, rock, soundings)
    and every vent in vents {
      if vent.lives_on_in(first, last, rock, soundings) { vent.record.age <= vents[k].record.age }
    }
}

fn Vent.lives_on_in(self, first: Column, last: Column, rock: Rock, soundings: Soundings) -> Bool {
  @throat_in(rock, soundings) is some(throat) and first <= throat <= last
}

// The column that a vent's record goes with. Of those that are still open, it's the last to have
// erupted, and then the one with the shortest way to the deepest passage.
fn Vent.throat_in(self, rock: Rock, soundings: Soundings) -> Column? {
  claim (result is none) == @outlets.is_empty()
  claim if result is some(throat) { erupted_last_at(self, throat, rock) }

  @outlets.min_by(outlet => {
    sounding = soundings[outlet.column]
    (not rock.blocks[outlet.column].is_open, outlet.rest, -sounding.row, sounding.steps)
  })?.column
}

// Whether this is one of a vent's columns, and no other that's open has erupted since.
spec fn erupted_last_at(vent: Vent, column: Int, rock: Rock) -> Bool {
  any own in vent.outlets {
    own.column == column and every other in vent.outlets {
      if rock.blocks[other.column].is_open { own.rest <= other.rest }
    }
  }
}

spec fn follows_eruptions(was: Vent, vent: Vent, rock: Rock) -> Bool {
  if vent.id == was.id {
    any column in vent.first..vent.last + 1 { erupted_last_at(was, column, rock) }
  }
}

spec fn keeps_up_with(was: Vent, vent: Vent) -> Bool {
  if vent.first <= was.first and was.last <= vent.last { vent.record.age >= was.record.age }
}

spec fn is_new(vent: Vent, next_id: Int) -> Bool {
  vent.id >= next_id and vent.record.age == 0 and vent.words.is_empty()
}

// Whether each vent has just the words that it had before, or none if it wasn't there.
pub spec fn keep_their_words(before: [Vent], after: [Vent]) -> Bool {
  every vent in after {
    (every was in before {
      if was.id == vent.id { was.words == vent.words }
    }) and (vent.words.is_empty() or any was in before { was.id == vent.id })
  }
}

// Whether a vent is one of these, and has only been widened or narrowed.
spec fn was_among(vent: Vent, vents: [Vent]) -> Bool {
  any was in vents {
    was.first <= vent.last
      and vent.first <= was.last
      and was.id == vent.id
      and was.name == vent.name
      and was.words == vent.words
      and was.record.seen == vent.record.seen
  }
}

// Whether a vent has taken in all that left each of its columns. On every sixth tick, that and what
// it was holding become a sample, which its kind is then true to. Its name changes only if its
// character does.
spec fn has_watched(
  was: Vent,
  vent: Vent,
  discharges: [Discharge],
  cells: [Cell],
  is_sampled: Bool,
) -> Bool {
  require discharges.size == columns, cells.size >= columns

  (vent.id, vent.first, vent.last) == (was.id, was.first, was.last)
    and vent.words == was.words
    and vent.first <= vent.last
    and is_total_of(vent.outflow, discharges[vent.first..vent.last + 1])
    and (if vent.character == was.character { vent.name == was.name })
    and if is_sampled {
      is_true_to_outflow(vent.character.kind, vent.record.seen)
        and vent.unrecorded == Discharge {}
        and any out: Discharge {
          is_total_of(out, [was.unrecorded, vent.outflow])
            and vent.record.seen
              == was.record.seen + [sample_of(out, cells[vent.first..vent.last + 1])]
        }
    } else {
      is_total_of(vent.unrecorded, [was.unrecorded, vent.outflow])
        and vent.record.seen == was.record.seen
    }
}

// Takes in one tick's discharges, of which there's one for each column.
pub fn Vents.watch(edit self, discharges: [Discharge], cells: [Cell]) {
  proved require discharges.size == columns, cells.size >= columns
  claim @ticks == old @ticks + 1 and @all.size == old @all.size
  claim every k, vent in @all {
    has_watched((old @all)[k], vent, discharges, cells, @ticks % 6 == 0)
  }

  // A vent that's renamed for its new character is only numbered if its name is taken.
  claim every k, vent in @all {
    vent.name == (old @all)[k].name or is_plain_unless_taken(vent, @all)
  }

  // Each outlet has just what left its own column, and is sampled with its own cell's heat.
  claim every vent in @all {
    every outlet in vent.outlets {
      identical(outlet.outflow, discharges[outlet.column])
        and (@ticks % 6 != 0 or outlet.is_as_hot_as(cells))
    }
  }

  for edit vent in @all { vent.collect(discharges) }
  prove every k, vent in @all { has_watched((old @all)[k], vent, discharges, cells, false) }
  @ticks += 1
  if @ticks % ticks_per_sample != 0 { return }
  for edit vent in @all { vent.take_sample(cells) }

  rename(edit @all)
}

// Whether the vent with this id has been given these words, and nothing has changed but those and
// its name. That's just the words and the noun, unless another vent has it.
pub spec fn were_given(before: [Vent], after: [Vent], id: Int, words: Str) -> Bool {
  after.size == before.size and every k, vent in after {
    if before[k].id == id and before[k].words != words {
      name = plain_name(words, vent.character)
      vent.words == words
        and identical(vent, Vent { ..before[k], words: vent.words, name: vent.name })
        and (words.is_empty()
          or vent.name == name
          or any other in before { other.id != id and other.name == name })
    } else {
      identical(vent, before[k])
    }
  }
}

// Puts the visitor's words on a vent, or with none hands it back to the rangers. Returns false if
// it already has those words, or if it has gone.
pub fn Vents.give_words(edit self, id: Int, words: Str) -> Bool {
  claim result == any vent in old @all { vent.id == id and vent.words != words }
  claim were_given(old @all, @all, id, words)
  claim @ticks == old @ticks and @next_id == old @next_id

  k = @all.find_where(vent => vent.id == id and vent.words != words) else return false
  (@all[k].words, @all[k].name) = (words, "")
  rename(edit @all)
  true
}

// Whether a vent with words is called just by those and its noun, unless another vent is.
spec fn is_plain_unless_taken(vent: Vent, vents: [Vent]) -> Bool {
  vent.words.is_empty()
    or any other in vents { other.name == plain_name(vent.words, vent.character) }
}

// Names the vents that have no name.
fn rename(edit vents: List<Vent>) {
  spec before = old vents
  proved require names_differ(vents)
  claim names_differ(vents) and vents.size == before.size
  claim every k, vent in vents {
    not vent.name.is_empty()
      and identical(
        vent,
        if before[k].name.is_empty() { Vent { ..before[k], name: vent.name } } else { before[k] },
      )
  }

  claim every k, vent in vents {
    if before[k].name.is_empty() { is_plain_unless_taken(vent, vents) }
  }

  for k in 0..vents.size {
    if not vents[k].name.is_empty() { continue }
    vents[k].name =
      naming.name_for(vents[k].character, vents[k].words, vents.map(vent => vent.name))
  }
}
