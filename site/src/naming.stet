// Which balls the page says that the machine is biased toward and against.
import ./numbers { Number }
import ./tally { Tally }
import ./trial { Trial }

pub type Side = above | below

// A fair share is draws / 20, and its variance is draws * 19 / 400. Counting in twentieths of a win
// keeps that in whole numbers, so no rounding can move a ball that's on the band's edge.
pub fn side_of_band(tally: Tally, number: Number) -> Side? {
  gap = numbers.ball_count * tally.wins(number) - tally.draws
  if gap * gap <= 4 * (numbers.ball_count - 1) * tally.draws { return none }
  if gap > 0 { :above } else { :below }
}

// Even a fair machine usually has a ball outside the band, so none is named until a look has
// failed.
pub fn named_side(tested: Trial, number: Number) -> Side? {
  if tested.verdict() is :biased(_) { side_of_band(tested.tally, number) } else { none }
}

fn named(tested: Trial, side: Side) -> List<Number> {
  numbers.all().filter(number => named_side(tested, number) == side)
}

// It's empty if no ball is named.
pub fn words(tested: Trial) -> Text {
  (toward, against) = (named(tested, :above), named(tested, :below))
  var said = ""
  if not toward.is_empty() { said += "Biased toward {listed(toward)}." }
  if not toward.is_empty() and not against.is_empty() { said += " " }
  if not against.is_empty() { said += "Biased against {listed(against)}." }
  said
}

fn listed(balls: [Number]) -> Text {
  require not balls.is_empty()

  last = balls.size - 1
  if last == 0 { return "{balls[0]}" }
  "{balls[..last].map(number => "{number}").join(", ")} and {balls[last]}"
}
