// A visitor on Untouched ground, for the tests that carve, wait and undo as one would.
import ./hand { Hand }
import ./rules/ground { ticks_per_second }
import ./rules/park { Park }
import ./rules/rock { Spot, Tool }
import ./rules/scenes { Scene }

pub data Visit { hand: Hand, park: Park, ticks: Int = 0 }

pub fn Visit.new() -> Visit { Visit { hand: Hand(), park: Park(Scene.untouched.rock()) } }

pub fn Visit.drag(edit self, tool: Tool, from: (Int, Int), to: (Int, Int)) {
  @hand.tool = tool
  @hand.press(Spot { column: from.0, row: from.1 }, edit @park)
  @hand.move(Spot { column: to.0, row: to.1 }, edit @park)
  @hand.lift()
}

pub fn Visit.carve_geyser(edit self, column: Int = 66) {
  @drag(:throat, (column, 0), (column, 28))
  @drag(:chamber, (column - 3, 28), (column + 3, 28))
}

pub fn Visit.undo(edit self) { @hand.undo(edit @park) }

pub fn Visit.tick(edit self) {
  @park.tick()
  @ticks += 1
}

pub fn Visit.run_until(edit self, seconds: Int) {
  while @ticks < seconds * ticks_per_second { @tick() }
}
