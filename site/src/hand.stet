// The visitor's hand: where it is, what it holds, and the strokes that it can take back.
import shading { Vec2 }
import extra/undo { History }
import ./rules/cracks { Stroke }
import ./rules/park { Park }
import ./rules/rock { Spot, Tool }

const strokes_remembered = 50

// A stroke is only `:carving`, and so worth undoing, once it has changed something.
type Grip = lifted | pressed | carving

// `stroke` is the latest, and `history` has those before it. `has_carved` stays true through any
// Undo, which may leave cracks and older strokes behind.
pub type Hand {
  pub tool: Tool = :throat,
  pub readonly spot: Spot? = none,
  pub readonly has_carved: Bool = false,
  grip: Grip = :lifted,
  stroke: Stroke = Stroke(),
  history: History<Stroke>,
}

pub fn Hand.new() -> Hand {
  Hand { history: History<Stroke>.new(max_steps: strokes_remembered) }
}

pub fn spot_at(meters: Vec2) -> Spot {
  Spot {
    column: meters.x.floor().to_int_clamped(-9999, 9999),
    row: meters.y.floor().to_int_clamped(-9999, 9999),
  }
}

pub fn Hand.press(edit self, spot: Spot, edit park: Park) {
  (@spot, @grip) = (spot, :pressed)
  @move(spot, edit park)
}

pub fn Hand.move(edit self, to: Spot, edit park: Park) {
  from = @spot else to
  @spot = to
  if @grip == :lifted or (@grip == :carving and from == to) { return }

  var rock = park.ground.rock
  rock.stroke(@tool, from, to)
  if rock == park.ground.rock { return }
  if @grip == :pressed { @history.record(replace(edit @stroke, Stroke())) }
  (@grip, @has_carved) = (:carving, true)
  park.carve(rock, edit @stroke)
}

pub fn Hand.lift(edit self) { @grip = :lifted }

pub fn Hand.withdraw(edit self) { (@spot, @grip) = (none, :lifted) }

pub fn Hand.can_undo(self) -> Bool { @history.can_undo() }

// Takes back the latest stroke. Time isn't turned back.
pub fn Hand.undo(edit self, edit park: Park) {
  @lift()
  if not @can_undo() { return }
  park.take_back(@stroke)
  @history.undo(edit @stroke)
}
