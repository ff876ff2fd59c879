// The order in which the balls are put in the rack.
import random
import ./numbers { Number, ball_count }

// Place 0 is loaded first, at the bottom left. Each row is filled before the one above it.
pub type Place = Int where 0 <= it < ball_count

pub const columns = 5
pub const rows = ball_count / columns

// `numbers` says which ball is in each place. However it's rearranged, it has every number once.
pub type Loading { pub readonly numbers: List<Number> } where numbers.size == ball_count
  claim every number: Number { @numbers.count_of(number) == 1 }

pub fn Loading.in_order() -> Loading {
  claim every place: Place { result.numbers[place] == place + 1 }

  Loading { numbers: [1, 2, 3, 4, 5, 6, 7, 8, 9, 10, 11, 12, 13, 14, 15, 16, 17, 18, 19, 20] }
}

// This is none if a number is missing or repeated.
pub fn Loading.of(numbers: [Number]) -> Loading? {
  spec is_complete = numbers.size == ball_count
    and every number: Number { numbers.count_of(number) == 1 }
  claim if result is some(loading) { loading.numbers == numbers } else { not is_complete }

  if numbers.size != ball_count { return none }
  for number in 1..=ball_count {
    if numbers.count(other => other == number) != 1 { return none }
  }

  Loading { numbers }
}

// It's saved as a plain list, which is checked as it's read back.
pub Loading is StandIn {
  fn stand_in(self) -> List<Number> { @numbers }
  fn from_stand_in(take value: List<Number>) -> Loading? { Loading.of(value) }
}

pub fn Loading.reversed(self) -> Loading { Loading { numbers: @numbers.reversed() } }

pub fn Loading.shuffled(self, seed: Int) -> Loading {
  var rng = random.new(seed), numbers = @numbers
  rng.shuffle(edit numbers)
  Loading { numbers }
}

pub fn Loading.place_of(self, number: Number) -> Place {
  claim @numbers[result] == number

  @numbers.find(number) else panic("a loading has every number")
}

// The rack is loaded from the bottom row, but the page lists it from the top.
pub fn flip_rows(numbers: [Number]) -> List<Number> {
  List.filled_by(numbers.size, at => numbers[(rows - 1 - at / columns) * columns + at % columns])
}
