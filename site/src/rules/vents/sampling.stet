// Turns what comes out of each vent into the samples of its record.
part of vents

const ticks_per_sample = ticks_per_second / samples_per_second

// Less steam than this in a sample is only a wisp.
const least_steam_grams = 1500

const temperatures_kept = 30 * samples_per_second

// Takes in one tick's discharges, of which there's one for each column.
pub fn Vents.watch(edit self, discharges: [Discharge], cells: [Cell]) {
  proved require discharges.size == columns, cells.size >= columns
  claim @ticks == old @ticks + 1 and @all.size == old @all.size
  claim every k, vent in @all {
    has_watched((old @all)[k], vent, discharges, cells, @ticks % 6 == 0)
  }

  // A vent that's renamed for its new character is only numbered if its name is taken.
  claim every k, vent in @all {
    vent.name == (old @all)[k].name or is_plain_unless_taken(vent, @all)
  }

  // Each outlet has just what left its own column, and is sampled with its own cell's heat.
  claim every vent in @all {
    every outlet in vent.outlets {
      identical(outlet.outflow, discharges[outlet.column])
        and (@ticks % 6 != 0 or outlet.is_as_hot_as(cells))
    }
  }

  for edit vent in @all { vent.collect(discharges) }
  prove every k, vent in @all { has_watched((old @all)[k], vent, discharges, cells, false) }
  @ticks += 1
  if @ticks % ticks_per_sample != 0 { return }
  for edit vent in @all { vent.take_sample(cells) }

  name_the_unnamed(edit @all)
}

// Adds up what left each of its columns in one tick.
fn Vent.collect(edit self, discharges: [Discharge]) {
  proved require discharges.size == columns, @first <= @last
  claim is_total_of(@outflow, discharges[@first..@last + 1])
  claim is_total_of(@unrecorded, [old @unrecorded, @outflow])
  claim identical(self, Vent {
    ..old self,
    outflow: @outflow,
    unrecorded: @unrecorded,
    outlets: @outlets,
  })

  claim @outlets.size == old @outlets.size
  claim every k, outlet in @outlets {
    outlet.column == (old @outlets)[k].column
      and identical(outlet.outflow, discharges[outlet.column])
  }

  @outflow = Discharge {}
  for column in @first..=@last { @outflow.add(discharges[column]) }
  @unrecorded.add(@outflow)
  for edit outlet in @outlets {
    outlet.outflow = discharges[outlet.column]
    outlet.unrecorded.add(outlet.outflow)
  }
}

fn Vent.take_sample(edit self, cells: [Cell]) {
  proved require cells.size >= columns, @first <= @last
  claim has_sampled(old self, self, cells)
  claim every outlet in @outlets { outlet.is_as_hot_as(cells) }

  @note(sample_of(replace(edit @unrecorded, Discharge {}), cells[@first..@last + 1]))
  has_eruptions = not @record.eruptions.is_empty()
  least_height = if has_eruptions { least_eruption_height } else { least_spray_height }
  for edit outlet in @outlets {
    outlet.latest = sample_of(replace(edit outlet.unrecorded, Discharge {}), [cells[outlet.column]])
    outlet.idleness = min(outlet.idleness + 1, longest_rest)
    if outlet.latest.height >= least_height { outlet.idleness = 0 }
    outlet.temperatures.push(outlet.latest.celsius)
    if outlet.temperatures.size > temperatures_kept { outlet.temperatures.remove(0) }
  }
}

// `out` is all that has left a vent since its latest sample, and `mouth` is its cells in the top
// row.
fn sample_of(out: Discharge, mouth: [Cell]) -> Sample {
  require not mouth.is_empty()

  claim if mouth is [cell] { result.celsius == cell.temperature() / 1000 }

  // No water leaves unnoticed.
  claim if out.water > 0 { result.height > 0 and result.activity != :dry }

  // Heat alone is never taken for a jet or for steam.
  claim if out.water == 0 and out.steam == 0 {
    result.height == 0
      and result.activity
        == if mouth[(mouth.size - 1) / 2].water > 250_000 { :brimming } else { :dry }
  }

  middle = mouth[(mouth.size - 1) / 2]
  has_jet = out.water + out.steam * expansion > full / 5
  thrown = if has_jet { (jet_meters(out.speed) * 10.0).to_int_clamped() } else { 0 }
  height = if out.water > 0 { max(thrown, 1) } else { thrown }
  activity: Activity = if out.steam > least_steam_grams and out.steam * 5 > out.water {
    :steaming
  } else if height >= least_eruption_height {
    :spouting
  } else if middle.water > full / 4 or out.water > 0 {
    :brimming
  } else {
    :dry
  }

  // Hot water may come up anywhere in a wide mouth, and leave the rest of it cold.
  hottest = mouth.map(cell => cell.temperature()).max() else panic("a mouth has a cell")
  Sample { activity, height, celsius: hottest / degree }
}

// The air slows a fast jet more than a slow one, so its height grows only in step with its speed.
pub fn jet_meters(speed: F64) -> F64 { speed * 0.35 }

// Whether a vent has taken in all that left each of its columns. On every sixth tick, that and what
// it was holding become a sample, which its kind is then true to. Its name changes only if its
// character does.
spec fn has_watched(
  was: Vent,
  vent: Vent,
  discharges: [Discharge],
  cells: [Cell],
  is_sampled: Bool,
) -> Bool {
  require discharges.size == columns, cells.size >= columns

  (vent.id, vent.first, vent.last) == (was.id, was.first, was.last)
    and vent.words == was.words
    and vent.first <= vent.last
    and is_total_of(vent.outflow, discharges[vent.first..vent.last + 1])
    and (if vent.character == was.character { vent.name == was.name })
    and if is_sampled {
      is_true_to_outflow(vent.character.kind, vent.record.seen)
        and vent.unrecorded == Discharge {}
        and any out: Discharge {
          is_total_of(out, [was.unrecorded, vent.outflow])
            and vent.record.seen
              == was.record.seen + [sample_of(out, cells[vent.first..vent.last + 1])]
        }
    } else {
      is_total_of(vent.unrecorded, [was.unrecorded, vent.outflow])
        and vent.record.seen == was.record.seen
    }
}

// Whether a vent has made one sample of all that it was holding.
spec fn has_sampled(was: Vent, vent: Vent, cells: [Cell]) -> Bool {
  require cells.size >= columns, was.first <= was.last

  vent.record.seen == was.record.seen + [sample_of(was.unrecorded, cells[was.first..was.last + 1])]
    and vent.name == (if vent.character == was.character { was.name } else { "" })
    and (vent.id, vent.first, vent.last) == (was.id, was.first, was.last)
    and is_true_to_outflow(vent.character.kind, vent.record.seen)
    and vent.words == was.words
    and identical(vent.outflow, was.outflow)
    and vent.unrecorded == Discharge {}
}

spec fn Outlet.is_as_hot_as(self, cells: [Cell]) -> Bool {
  require cells.size >= columns

  @latest.celsius == cells[@column].temperature() / 1000
}
