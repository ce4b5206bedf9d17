// All the water in the world: in the passages, in the aquifer that feeds them, and in the open air.
// Other modules can only change it through these methods, so the totals hold whatever they do.
import ./cell { Cell, is_phase_step, latent_heat, lining }
import ./grid { Place, cell_count }
import ./rock { Rock }

// In grams. It's enough to fill every cell about twenty times.
pub const total_water = 100_000_000_000

pub const groundwater_celsius = 10

const empty = Cell { heat: groundwater_celsius * lining }

// `energy_received` is all that the rock and the groundwater have given the cells, less all that
// has gone to the rock and the air. `rock` is the rock that the cells lie in.
pub type Waters {
  pub readonly cells: List<Cell>,
  pub readonly aquifer: Size,
  pub readonly air: Size,
  pub readonly rock: ProofOnly<Rock>,
  energy_received: Int,
} where cells.size == cell_count
  // Water and steam keep an exact total.
  claim @cells.sum(mass) + @aquifer + @air == total_water
  // No round of boiling, moving and condensing can make or lose a calorie.
  claim @cells.sum(energy) == @energy_received
  // Solid rock holds no water or steam.
  claim every place in 0..cell_count { @rock.blocks[place].is_open or mass(@cells[place]) == 0 }
  claim every method except [reshape] { @rock == old @rock }
  // Nothing else makes or condenses steam. `release` and `reshape` only let it out.
  claim every method except [change_phase, release, reshape] {
    all_steam(@cells) == all_steam(old @cells)
  }
  // Nothing else writes in the account, so boiling or moving can't hide a calorie there.
  claim every method except [warm, seep, release, reshape] {
    @energy_received == old @energy_received
  }

// These repeat Cell's methods on purpose, so that a slip in those can't change the claims too.
spec fn mass(cell: Cell) -> Int { cell.water + cell.steam }
spec fn energy(cell: Cell) -> Int { cell.heat + 540 * cell.steam }
spec fn all_steam(cells: [Cell]) -> Int { cells.sum(cell => cell.steam) }

pub fn Waters.new(rock: Rock) -> Waters {
  claim result.rock == rock

  Waters {
    cells: List.filled(cell_count, empty),
    aquifer: total_water,
    air: 0,
    rock: proof_only(rock),
    energy_received: cell_count * empty.heat,
  }
}

// Whatever was in a passage that's now filled is squeezed out into the open.
pub fn Waters.reshape(edit self, rock: Rock) {
  claim @rock == rock
  claim every place in 0..cell_count {
    if rock.blocks[place].is_open { @cells[place] == (old @cells)[place] }
  }

  for place in 0..cell_count {
    invariant every done in 0..place { rock.blocks[done].is_open or mass(@cells[done]) == 0 }

    if rock.is_open(place) { continue }
    buried = @cells[place]
    _ = @release(place, buried.water, buried.steam)
  }

  @rock = proof_only(rock)
}

pub fn Waters.change_phase(edit self, place: Place) {
  claim is_phase_step(old @cells[place], @cells[place])
  claim every other in 0..cell_count { other == place or @cells[other] == (old @cells)[other] }

  @cells[place].change_phase()
}

// Moves this much water and steam, or all that there is, with its heat.
pub fn Waters.move(edit self, from: Place, to: Place, water: Size, steam: Size) {
  proved require @rock.blocks[to].is_open

  parcel = @cells[from].draw_off(water, steam)
  @cells[to].pour_in(parcel)
}

pub fn Waters.conduct(edit self, from: Place, to: Place, calories: Size) {
  moved = min(calories, @cells[from].heat)
  @cells[from].heat -= moved
  @cells[to].heat += moved
}

// Adds heat from the rock or the air, or gives them some if `calories` is negative.
pub fn Waters.warm(edit self, place: Place, calories: Int) {
  claim @energy_received - old @energy_received == max(calories, -old @cells[place].heat)

  gained = max(calories, -@cells[place].heat)
  @cells[place].heat += gained
  @energy_received += gained
}

// Lets cold water in from the aquifer.
pub fn Waters.seep(edit self, place: Place, grams: Size) {
  proved require @rock.blocks[place].is_open
  claim @energy_received - old @energy_received == 10 * (old @aquifer - @aquifer)

  water = min(grams, @aquifer)
  heat = water * groundwater_celsius
  @aquifer -= water
  @cells[place].pour_in(Cell { water, heat })
  @energy_received += heat
}

// Lets water and steam out into the air, and returns what left.
pub fn Waters.release(edit self, place: Place, water: Size, steam: Size) -> Cell {
  claim all_steam(@cells) == all_steam(old @cells) - result.steam
  claim @air == old @air + mass(result)
  claim @energy_received == old @energy_received - energy(result)

  parcel = @cells[place].draw_off(water, steam)
  @air += parcel.mass()
  @energy_received -= parcel.energy()
  parcel
}

// Lets some of what has erupted soak back into the aquifer.
pub fn Waters.soak_in(edit self, grams: Size) {
  claim @cells == old @cells

  water = min(grams, @air)
  @air -= water
  @aquifer += water
}

// `cells` leaves out those that water has never touched.
pub data KeptWaters { cells: Map<Place, Cell>, aquifer: Size, air: Size, energy_received: Int }

pub fn Waters.kept(self) -> KeptWaters {
  // Nothing is lost, and nothing that's kept is refused.
  claim Waters.restore(result, @rock) == self

  var cells = Map<Place, Cell>()
  for place in 0..cell_count {
    invariant every k in 0..cell_count {
      (cells.get(k) else empty) == if k < place { @cells[k] } else { empty }
    }

    if @cells[place] != empty { cells[place] = @cells[place] }
  }

  KeptWaters { cells, aquifer: @aquifer, air: @air, energy_received: @energy_received }
}

// This is none if the water or its heat doesn't add up, or if any of it is in solid rock.
pub fn Waters.restore(kept: KeptWaters, rock: Rock) -> Waters? {
  claim if result is some(waters) { waters.rock == rock }

  cells = List.filled_by(cell_count, place => kept.cells.get(place) else empty)
  for place, cell in cells {
    if cell.mass() > 0 and not rock.blocks[place].is_open { return none }
  }

  grams = cells.sum(cell => i128(cell.water) + cell.steam)
  calories = cells.sum(cell => i128(cell.steam) * latent_heat + cell.heat)
  if grams + kept.aquifer + kept.air != total_water or calories != kept.energy_received {
    return none
  }

  Waters {
    cells,
    aquifer: kept.aquifer,
    air: kept.air,
    rock: proof_only(rock),
    energy_received: kept.energy_received,
  }
}
