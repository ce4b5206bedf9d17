// One cubic meter of passage, and how the water in it boils and condenses. Masses are whole grams
// and heat is whole calories, so that nothing is lost to rounding.
import ./boiling { bar, boiling_point, degree, meter_of_water }

// This many grams of water fill a cell.
pub const full = 1_000_000

// Boiling a gram of water takes this many calories, and condensing it gives them back.
pub const latent_heat = 540

// In the open air, steam takes this many times the room of its water. Real steam takes 1,600 times,
// which would need far shorter steps.
pub const expansion = 120

// The cell's walls hold as much heat as this many grams of water, so an empty cell has a
// temperature.
pub const lining = 30_000

// Water gives this many cubic centimeters for each bar. It's far softer than real water, for the
// same reason as above.
const give = 20_000

// Each step closes this fraction of the gap to the boiling point. Any faster, and the new steam's
// own pressure would overshoot it by more at each step.
const settling_steps = 150

// `heat` is what a thermometer feels, counted from freezing. It leaves out the steam's latent heat.
pub data Cell { water: Size = 0, steam: Size = 0, heat: Size = 0 }

pub fn Cell.mass(self) -> Int { @water + @steam }

pub fn Cell.energy(self) -> Int { @heat + @steam * latent_heat }

// The calories that it takes to warm the cell by a degree.
pub fn Cell.heat_capacity(self) -> Int { @water + @steam + lining }

pub fn Cell.temperature(self) -> Int {
  // A calorie warms a gram by a degree, and the reading is rounded down to a thousandth.
  spec grams = @water + @steam + 30_000
  claim result * grams <= @heat * 1000 < (result + 1) * grams

  @heat * degree / @heat_capacity()
}

// A cell that has room to spare feels only its own water's weight. Once it's full, it pushes back
// like a gas in whatever room the water leaves. The weight above is felt by how it packs the cell.
pub fn Cell.pressure(self) -> Size {
  // A ton of water weighs 10,000 pascals, and the middle of the cell has half of it overhead.
  spec own_weight = min(@water, 1_000_000) / 200
  spec overfill = @water + 120 * @steam - 1_000_000
  claim if overfill <= 0 { result == own_weight }

  // Water alone pushes back by a bar for each 20 liters too many.
  claim if @water >= 1_000_000 { result == own_weight + 5 * overfill }

  // Steam pushes back by a bar each time that it overfills its room, with those 20 liters.
  claim if overfill > 0 and @water < 1_000_000 {
    result == own_weight + 100_000 * overfill / (1_020_000 - @water)
  }

  excess = max(@water + @steam * expansion - full, 0)
  room = max(full - @water, 0)
  excess * bar / (room + give) + (full - room) * meter_of_water / (2 * full)
}

// About how many pascals a gram of water adds, as it squeezes into the room that's left.
// That's 5 for water alone, and far more for a nearly full cell with steam under pressure.
pub fn Cell.stiffness(self) -> F64 {
  room = F64(max(full - @water, 0) + give)
  F64(bar) * F64(@steam * expansion + give) / (room * room)
}

// Packing more into a cell never relieves it, so lifting water out never makes it harder to boil.
pub proof fn packing_never_lowers_the_pressure(less: Cell, more: Cell) {
  claim if less.water <= more.water and less.steam <= more.steam {
    less.pressure() <= more.pressure()
      and boiling_point(less.pressure()) <= boiling_point(more.pressure())
  }
}

// The rules for one step of boiling or condensing.
pub spec fn is_phase_step(before: Cell, after: Cell) -> Bool {
  superheat = before.temperature() - boiling_point(before.pressure())
  boiled = after.steam - before.steam

  after.water == before.water - boiled
    and after.heat == before.heat - 540 * boiled
    and (if boiled > 0 { superheat > 0 })
    and (if boiled < 0 { superheat < 0 })
    // Rounding can hold a change back, but only within three degrees of the boiling point.
    and (if before.water > 0 and superheat >= 3000 { boiled > 0 })
    and (if before.steam > 0 and superheat <= -3000 { boiled < 0 })
    // Whatever the pressure, water never boils itself cooler than a kettle.
    and (if boiled > 0 { after.heat >= 100 * (after.water + after.steam) })
}

// Boils a little water if the cell is above its boiling point, or condenses some steam if it's
// below.
pub fn Cell.change_phase(edit self) {
  claim is_phase_step(old self, self)

  // Losing steam lowers the pressure, but never so far that the cell ought to be boiling, unless a
  // single gram does it.
  claim if @steam < old @steam - 1 { @temperature() <= boiling_point(@pressure()) }

  spare_heat = @superheat() * @heat_capacity() / degree
  var boiled = (spare_heat / (latent_heat * settling_steps)).clamp(-@steam, @water)

  // In a full cell, a few grams of steam make all the pressure that's condensing them.
  while boiled < -1 and @after_boiling(boiled).superheat() > 0 { boiled /= 2 }
  self = @after_boiling(boiled)
}

fn Cell.superheat(self) -> Int { @temperature() - boiling_point(@pressure()) }

// A negative number of grams condenses them.
fn Cell.after_boiling(self, grams: Int) -> Cell {
  Cell { water: @water - grams, steam: @steam + grams, heat: @heat - grams * latent_heat }
}

// Removes this much water and steam, or all that there is, along with their share of the heat.
pub fn Cell.draw_off(edit self, water: Size, steam: Size) -> Cell {
  claim result.water == min(water, old @water) and result.steam == min(steam, old @steam)
  claim @water + result.water == old @water and @steam + result.steam == old @steam
  claim @heat + result.heat == old @heat

  (water_out, steam_out) = (min(water, @water), min(steam, @steam))
  heat_out = @heat * (water_out + steam_out) / @heat_capacity()
  @water -= water_out
  @steam -= steam_out
  @heat -= heat_out
  Cell { water: water_out, steam: steam_out, heat: heat_out }
}

pub fn Cell.pour_in(edit self, parcel: Cell) {
  @water += parcel.water
  @steam += parcel.steam
  @heat += parcel.heat
}
