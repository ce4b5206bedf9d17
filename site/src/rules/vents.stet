// The openings at the surface, each of which is watched and named. This file has their types and
// what's always true of them, and each job that's done to them is a part, in vents/.
import bytes { Bytes }
import ./boiling { degree }
import ./cell { Cell, expansion, full }
import ./characters { Character }
import ./flow { Discharge, is_total_of }
import ./grid { Column, columns }
import ./hindsight
import ./history {
  earns, ends_in_endless_jet, has_kept_on, has_kept_under, has_lapsed, has_stopped, is_geyser,
  is_jet, is_true_to_outflow, lately, spent,
}
import ./judging
import ./naming { is_name_for, plain_name }
import ./openings { Soundings, is_opening }
import ./record {
  Activity, Record, Sample, least_eruption_height, least_spray_height, longest_rest,
  samples_per_second,
}
import ./rock { Rock }
import ./timing { ticks_per_second }

part vents/kept, vents/mouths, vents/names, vents/sampling

type Idleness = Int where 0 <= it <= longest_rest

// One column of a vent's mouth. It's watched as if it were a vent by itself, since a wide mouth may
// boil over in one place and be cold and still elsewhere. `idleness` counts the samples since it
// last had a jet, or mere spray while its vent had no eruptions. It stops at four minutes.
pub type Outlet {
  pub readonly column: Column,
  pub readonly outflow: Discharge = Discharge {},
  pub readonly latest: Sample = Sample { activity: :dry },
  unrecorded: Discharge = Discharge {},
  temperatures: List<Int> = [],
  idleness: Idleness = longest_rest,
}

pub Outlet is Bytes { idleness as "rest" }

// Over the last half minute.
pub fn Outlet.mean_celsius(self) -> Int { @temperatures.sum() / max(@temperatures.size, 1) }

// In meters from the left edge of the grid.
pub fn Outlet.center(self) -> F64 { F64(@column) + 0.5 }

// A vent is a run of open cells in the top row, from column `first` to column `last`. `outflow` is
// what left it in the latest tick, and `unrecorded` is all that has left since the latest sample.
// `absence` counts the samples since it last looked like its `character`. `words` are the
// visitor's, and begin its `name` unless they're empty.
pub type Vent {
  pub readonly id: Int,
  pub readonly first: Column,
  pub readonly last: Column,
  pub readonly record: Record = Record(),
  pub readonly character: Character = :unknown,
  pub readonly name: Text = "",
  pub readonly words: Text = "",
  pub readonly outflow: Discharge = Discharge {},
  pub readonly outlets: List<Outlet>,
  unrecorded: Discharge = Discharge {},
  absence: Int = 0,
}
  claim @name.is_empty() or is_name_for(@name, @character, @words)
  // It's a geyser just when its eruptions make it one, and `Record` ties those to its samples.
  claim (@character.kind == :geyser) == is_geyser(@record.eruptions, @record.seen)
  // However long a name is kept, no sign says geyser until a jet has stopped within three minutes.
  claim if @character.kind == :geyser {
    any eruption in @record.eruptions {
      eruption.end + 10 < @record.age and eruption.end - eruption.start <= 900
    }
  }
  // No vent is a geyser after four minutes without a jet.
  claim if @character.kind == :geyser { not has_lapsed(@record.seen) }
  // No sign says quiet pool or dry hole within twenty seconds of a jet.
  claim if @character.kind is :pool | :hole { not lately(@record.seen, 20).any(is_jet) }
  // Any other name is earned now, or was earned less than two minutes ago.
  claim 0 <= @absence <= @record.age
    and earns(@character, @record.seen[..@record.age - if @absence < 600 { @absence } else { 0 }])
  // An endless jet is a steam vent or a spouter at once.
  claim if ends_in_endless_jet(@record.eruptions, @record.seen) {
    @character == if @record.is_jet_steam { :loud_steam } else { :spouter }
      and earns(@character, @record.seen)
  }
  // A pool or a hole loses its name to steady steam, and a hole to standing water.
  claim if @character.kind is :pool | :hole { spent(@record.seen, :steaming, 20) < 90 }
  claim if @character.kind == :hole { spent(@record.seen, :brimming, 20) < 75 }
  // Only a vent that's new, or has just had a jet, is still being watched.
  claim if @character.kind == :unknown {
    @record.age <= 200 or lately(@record.seen, 20).any(is_jet)
  }

pub fn Vent.width(self) -> Int { @last - @first + 1 }

// In meters from the left edge of the grid.
pub fn Vent.center(self) -> F64 { F64(@first + @last + 1) / 2.0 }

pub fn Vent.latest(self) -> Sample { @record.samples.last() else Sample { activity: :dry } }

// `all` runs from left to right.
pub type Vents { pub readonly all: List<Vent> = [], next_id: Int = 0, ticks: Int = 0 }
  // Every vent has a name that goes with its character and its words, and no two have the same one.
  claim every vent in @all {
    not vent.name.is_empty() and is_name_for(vent.name, vent.character, vent.words)
  }
  // allow(slow-guard): there are at most 66 vents.
  claim names_differ(@all)
  claim every vent in @all { vent.first <= vent.last }
  claim every vent in @all { are_across(vent.outlets, vent.first, vent.last) }
  // The page tells vents apart by their ids.
  // allow(slow-guard): there are at most 66 vents.
  claim ids_differ(@all) and every vent in @all { vent.id < @next_id }

pub Vents is Bytes

// Whether there's one outlet for each of these columns, in order.
spec fn are_across(outlets: [Outlet], first: Column, last: Column) -> Bool {
  outlets.size == last - first + 1 and every k, outlet in outlets { outlet.column == first + k }
}

spec fn ids_differ(vents: [Vent]) -> Bool {
  every later in 0..vents.size {
    every k in 0..later { vents[k].id != vents[later].id }
  }
}

// Whether no two vents share a name. Any number may be waiting for one.
spec fn names_differ(vents: [Vent]) -> Bool {
  every later in 0..vents.size {
    every k in 0..later {
      vents[k].name.is_empty() or vents[k].name != vents[later].name
    }
  }
}
