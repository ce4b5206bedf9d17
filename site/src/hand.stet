// The visitor's hand: where it is, what it holds, and the strokes that it can take back.
import shading { Vec2 }
import ./rules/cracks { Stroke }
import ./rules/park { Park }
import ./rules/rock { Spot, Tool }

const strokes_remembered = 50

// A stroke is only `:carving`, and so worth undoing, once it has changed something.
type Grip = lifted | pressed | carving

// `strokes` has the latest last. `has_carved` stays true through any Undo, which may leave cracks
// and older strokes behind. Changing a vent's words sets it too.
pub type Hand {
  pub tool: Tool = :throat,
  pub readonly spot: Spot? = none,
  pub readonly has_carved: Bool = false,
  grip: Grip = :lifted,
  pub readonly strokes: List<Stroke> = [],
}

pub fn Hand.new(take strokes: List<Stroke> = [], has_carved: Bool = false) -> Hand {
  Hand { strokes, has_carved }
}

pub fn spot_at(meters: Vec2) -> Spot {
  Spot {
    column: meters.x.floor().to_int_clamped(-9999, 9999),
    row: meters.y.floor().to_int_clamped(-9999, 9999),
  }
}

pub fn Hand.press(edit self, spot: Spot, edit park: Park) {
  (@spot, @grip) = (spot, :pressed)
  @move(spot, edit park)
}

pub fn Hand.move(edit self, to: Spot, edit park: Park) {
  from = @spot else to
  @spot = to
  if @grip == :lifted or (@grip == :carving and from == to) { return }

  var rock = park.ground.rock
  rock.stroke(@tool, from, to)
  if rock == park.ground.rock { return }
  if @grip == :pressed { @strokes.push(Stroke()) }
  if @strokes.size > strokes_remembered { @strokes.remove(0) }
  (@grip, @has_carved) = (:carving, true)
  park.carve(rock, edit @strokes[@strokes.size - 1])
}

pub fn Hand.lift(edit self) { @grip = :lifted }

pub fn Hand.withdraw(edit self) { (@spot, @grip) = (none, :lifted) }

// Returns true if that changed the vent's words. It counts as carving, but isn't a stroke.
pub fn Hand.give_words(edit self, id: Int, words: Str, edit park: Park) -> Bool {
  claim result == any vent in old park.vents.all { vent.id == id and vent.words != words }
  claim @strokes == old @strokes and @has_carved == (result or old @has_carved)

  if not park.give_words(id, words) { return false }
  @has_carved = true
  true
}

pub fn Hand.is_carving(self) -> Bool { @grip == :carving }

pub fn Hand.can_undo(self) -> Bool { not @strokes.is_empty() }

// Takes back the latest stroke. Time isn't turned back.
pub fn Hand.undo(edit self, edit park: Park) {
  @lift()
  park.take_back(@strokes.pop() else return)
}
