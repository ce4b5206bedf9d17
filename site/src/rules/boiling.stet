// The boiling point of water, which rises with its pressure.

// Temperatures are kept in thousandths of a degree Celsius.
pub const degree = 1000

// Pressures are kept in pascals above that of the open air. Ten meters of water weigh one bar.
pub const bar = 100_000
pub const meter_of_water = bar / 10

// Follows a steam table in straight lines, as far as the critical point.
pub fn boiling_point(pressure: Size) -> Int {
  claim 100_000 <= result <= 374_000
  claim if pressure == 0 { result == 100_000 }

  // A meter of water is enough to hold a kettle down.
  claim if pressure >= 10_000 { result >= 102_000 }

  if pressure < bar { return 100_000 + pressure * 20_400 / bar }
  if pressure < 2 * bar { return 120_400 + (pressure - bar) * 13_300 / bar }
  if pressure < 4 * bar { return 133_700 + (pressure - 2 * bar) * 9100 / bar }
  if pressure < 8 * bar { return 151_900 + (pressure - 4 * bar) * 5900 / bar }
  if pressure < 16 * bar { return 175_500 + (pressure - 8 * bar) * 3600 / bar }
  if pressure < 40 * bar { return 204_300 + (pressure - 16 * bar) * 2000 / bar }
  if pressure < 220 * bar { return 252_300 + (pressure - 40 * bar) * 676 / bar }
  374_000
}

// Weight holds water down: adding pressure never makes it easier to boil.
pub proof fn pressure_never_lowers_the_boiling_point(less: Size, more: Size) {
  claim if less <= more { boiling_point(less) <= boiling_point(more) }
}
