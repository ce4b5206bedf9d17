// Everything under the surface: the rock, and the water that moves through it.
import ./exchange
import ./flow { Discharge, Flow, steps_per_second }
import ./geotherm { Surroundings }
import ./grid { cell_count, columns }
import ./hollows { Hollow }
import ./rock { Rock }
import ./waters { Waters }

pub const ticks_per_second = steps_per_second / exchange.steps_between

pub type Ground {
  pub readonly rock: Rock,
  pub readonly survey: List<Surroundings>,
  pub readonly hollows: List<Hollow>,
  pub readonly waters: Waters,
  pub readonly flow: Flow,
}
  // Solid rock holds no water or steam, however it's recarved.
  claim every place in 0..cell_count {
    @rock.blocks[place].is_open
      or (@waters.cells[place].water == 0 and @waters.cells[place].steam == 0)
  }
  claim @waters.rock == @rock
  claim every hollow in @hollows { hollow.is_in(@rock) }

pub fn Ground.new(take rock: Rock) -> Ground {
  survey = geotherm.survey(rock)
  Ground { hollows: hollows.find(rock, survey), waters: Waters(rock), rock, survey, flow: Flow() }
}

// Changes the rock. Whatever was in a passage that's now filled is squeezed out into the open.
pub fn Ground.reshape(edit self, take rock: Rock) {
  for hollow in @hollows {
    if not rock.is_open(hollow.place) { @flow.stop(hollow.place) }
  }

  @waters.reshape(rock)
  @survey = geotherm.survey(rock)
  @hollows = hollows.find(rock, @survey)
  @rock = rock
}

// Moves time on by one tick, and returns what came out of each column of the surface.
pub fn Ground.tick(edit self) -> List<Discharge> {
  var discharges = List.filled(columns, Discharge {})
  exchange.step(@hollows, edit @waters)
  for _ in 0..exchange.steps_between {
    for hollow in @hollows { @waters.change_phase(hollow.place) }
    @flow.step(@hollows, edit @waters, edit discharges)
  }

  @waters.soak_in(@waters.air / (20 * ticks_per_second))
  discharges
}
