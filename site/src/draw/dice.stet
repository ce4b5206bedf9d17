// Random numbers for things that are only seen. They're the same on every visit.
import shading { mix, random }

pub type Dice { throws: u32 = 0 }

pub fn Dice.new() -> Dice { Dice {} }

pub fn Dice.between(edit self, low: F32, high: F32) -> F32 {
  @throws = @throws +% 1
  mix(low, high, random(@throws))
}

// Rounds up or down by chance, so that a rate of less than one a frame still comes out right.
pub fn Dice.round(edit self, amount: F32) -> Int {
  (amount + @between(0, 1)).floor().to_int_clamped()
}
