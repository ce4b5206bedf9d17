// Everything under the surface: the rock, and the water that moves through it.
import ./cell { is_phase_step }
import ./exchange
import ./flow { Current, Discharge, Flow, grams_in }
import ./geotherm { Surroundings }
import ./grid { Place, cell_count, columns }
import ./hollows { Hollow }
import ./rock { Rock }
import ./timing { steps_per_tick, ticks_per_second }
import ./waters { KeptWaters, Waters }

pub type Ground {
  pub readonly rock: Rock,
  pub readonly survey: List<Surroundings>,
  pub readonly hollows: List<Hollow>,
  pub readonly waters: Waters,
  pub readonly flow: Flow,
}
  // Solid rock holds no water or steam, however it's recarved.
  claim every place in 0..cell_count {
    @rock.blocks[place].is_open
      or (@waters.cells[place].water == 0 and @waters.cells[place].steam == 0)
  }
  claim @waters.rock == @rock
  claim hollows.are_all_of(@hollows, @rock)

pub fn Ground.new(take rock: Rock) -> Ground {
  survey = geotherm.survey(rock)
  Ground { hollows: hollows.find(rock, survey), waters: Waters(rock), rock, survey, flow: Flow() }
}

// The survey and the hollows follow from the rock.
pub data KeptGround { rock: List<u8>, waters: KeptWaters, currents: Map<Place, Current> }

pub Ground is StandIn {
  fn stand_in(self) -> KeptGround {
    KeptGround { rock: @rock.to_bytes(), waters: @waters.kept(), currents: @flow.kept() }
  }

  fn from_stand_in(take kept: KeptGround) -> Ground? {
    rock = try Rock.from_bytes(kept.rock)
    waters = try Waters.restore(kept.waters, rock)
    Ground { ..Ground(rock), waters, flow: Flow.restore(kept.currents) }
  }
}

// Changes the rock. Whatever was in a passage that's now filled is squeezed out into the open.
pub fn Ground.reshape(edit self, take rock: Rock) {
  claim @rock == rock
  claim every place in 0..cell_count {
    if rock.blocks[place].is_open { @waters.cells[place] == (old @waters.cells)[place] }
  }

  for hollow in @hollows {
    if not rock.is_open(hollow.place) { @flow.stop(hollow.place) }
  }

  @waters.reshape(rock)
  @survey = geotherm.survey(rock)
  @hollows = hollows.find(rock, @survey)
  @rock = rock
}

// Moves time on by one tick, and returns what came out of each column of the surface.
pub fn Ground.tick(edit self) -> List<Discharge> {
  claim @rock == old @rock and result.size == columns

  // Nothing goes into the air without being reported at an open column.
  claim @waters.air <= old @waters.air + grams_in(result)
  claim every column, part in result { @rock.blocks[column].is_open or part == Discharge {} }

  // Each of the tick's eight steps gives every cell its turn to boil, and nothing else does.
  claim Ground.change_phases.calls.size == 8
  claim never uses Waters.change_phase except [Ground.change_phases]

  // A cell is only seen once what flowed into it has had that turn, which is how the flow sees it.
  claim after Flow.step returned _ { Ground.change_phases called }

  var discharges = List.filled(columns, Discharge {})
  for step in 0..steps_per_tick {
    @flow.step(@hollows, edit @waters, edit discharges)

    // This comes before the boiling too, so that the flow never feels what's about to condense.
    if step == 0 { exchange.tick(@hollows, edit @waters) }
    @change_phases()
  }

  @waters.soak_in(@waters.air / (20 * ticks_per_second))
  discharges
}

fn Ground.change_phases(edit self) {
  spec before = old @waters.cells
  claim @rock == old @rock and @waters.air == old @waters.air
  claim every place in 0..cell_count { is_phase_step(before[place], @waters.cells[place]) }

  for done, hollow in @hollows {
    invariant every k in 0..@hollows.size {
      place = @hollows[k].place
      if k < done {
        is_phase_step(before[place], @waters.cells[place])
      } else {
        @waters.cells[place] == before[place]
      }
    }

    invariant every place in 0..cell_count {
      @rock.blocks[place].is_open or @waters.cells[place] == before[place]
    }

    @waters.change_phase(hollow.place)
  }
}
