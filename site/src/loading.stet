// The order in which the balls are put in the rack.
import random
import ./numbers { Number, ball_count }

// Place 0 is loaded first, at the bottom left. Each row is filled before the one above it.
pub type Place = Int where 0 <= it < ball_count

pub const columns = 5
pub const rows = ball_count / columns

// `numbers` says which ball is in each place. However it's rearranged, it has every number once.
pub type Loading { pub readonly numbers: List<Number> } where numbers.size == ball_count
  claim every number: Number { @numbers.count_of(number) == 1 }

pub fn Loading.in_order() -> Loading {
  claim every place: Place { result.numbers[place] == place + 1 }

  Loading { numbers: [1, 2, 3, 4, 5, 6, 7, 8, 9, 10, 11, 12, 13, 14, 15, 16, 17, 18, 19, 20] }
}

pub fn Loading.reverse(edit self) { @numbers.reverse() }

pub fn Loading.shuffle(edit self, seed: Int) {
  var rng = random.new(seed)
  rng.shuffle(edit @numbers)
}

// Takes a ball out and puts it back elsewhere. Those in between shift along to make room.
pub fn Loading.move(edit self, from: Place, to: Place) {
  claim @numbers[to] == old @numbers[from]

  number = @numbers.remove(from)
  @numbers.insert(to, number)
}

pub fn Loading.place_of(self, number: Number) -> Place {
  claim @numbers[result] == number

  @numbers.find(number) else panic("a loading has every number")
}
