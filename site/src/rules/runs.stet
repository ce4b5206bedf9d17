// A list of numbers that often repeat, in a form that's small and quick to write.

// Each value stands for as many of itself as its length says.
pub data Runs { values: List<Int>, lengths: List<Size> }

pub fn Runs.of(numbers: [Int]) -> Runs {
  var runs = Runs { values: [], lengths: [] }, start = 0
  for k, number in numbers {
    if k + 1 < numbers.size and numbers[k + 1] == number { continue }
    runs.values.push(number)
    runs.lengths.push(k + 1 - start)
    start = k + 1
  }

  runs
}

// This is none if there would be more than `most` numbers.
pub fn Runs.spread(self, most: Size) -> List<Int>? {
  if @values.size != @lengths.size { return none }
  var numbers = List<Int>()
  for k, length in @lengths {
    if length > most - numbers.size { return none }
    numbers.grow_by(length, @values[k])
  }

  numbers
}

expect Runs.of([7, 7, 0, 7]) == Runs { values: [7, 0, 7], lengths: [2, 1, 1] }
expect Runs.of([7, 7]).spread(1) is none

test "runs spread out to the numbers that they were made of" (numbers: List<Int>) {
  expect Runs.of(numbers).spread(numbers.size) == numbers
}
