// Which balls the page says that the machine is biased toward and against.
import ./numbers { Number }
import ./tally { Tally }
import ./trial { Trial }
import ./wording

pub type Side = above | below

// Whether so many twentieths of a win are more than two standard deviations. The variance of a
// ball's wins is draws * 1/20 * 19/20.
spec fn is_beyond_band(twentieths: Int, draws: Int) -> Bool {
  twentieths > 0 and twentieths * twentieths > 2 * 2 * 19 * draws
}

// This works in whole numbers, so that no rounding can move a ball that's on the band's edge.
pub fn side_of_band(tally: Tally, number: Number) -> Side? {
  claim (result == :above) == is_beyond_band(20 * tally.wins(number) - tally.draws, tally.draws)
  claim (result == :below) == is_beyond_band(tally.draws - 20 * tally.wins(number), tally.draws)

  gap = numbers.ball_count * tally.wins(number) - tally.draws
  if gap * gap <= 4 * (numbers.ball_count - 1) * tally.draws { return none }
  if gap > 0 { :above } else { :below }
}

// Even a fair machine usually has a ball outside the band, so none is named until a look has
// failed.
pub fn named_side(tested: Trial, number: Number) -> Side? {
  claim result == if tested.has_failed_look() { side_of_band(tested.tally, number) } else { none }

  if tested.verdict() is :biased(_) { side_of_band(tested.tally, number) } else { none }
}

fn named(tested: Trial, side: Side) -> List<Number> {
  claim every number: Number { result.has(number) == (named_side(tested, number) == side) }
  claim every at in 1..result.size { result[at - 1] < result[at] }

  prove every number: Number { numbers.all()[number - 1] == number }
  numbers.all().filter(number => named_side(tested, number) == side)
}

// It's empty if no ball is named.
pub fn words(tested: Trial) -> Text {
  spec up = named(tested, :above)
  spec down = named(tested, :below)
  claim result == match (up.is_empty(), down.is_empty()) {
    (true, true) => ""
    (false, true) => "Biased toward {listed(up)}."
    (true, false) => "Biased against {listed(down)}."
    (false, false) => "Biased toward {listed(up)}. Biased against {listed(down)}."
  }

  (toward, against) = (named(tested, :above), named(tested, :below))
  var said = ""
  if not toward.is_empty() { said += "Biased toward {listed(toward)}." }
  if not toward.is_empty() and not against.is_empty() { said += " " }
  if not against.is_empty() { said += "Biased against {listed(against)}." }
  said
}

fn listed(balls: [Number]) -> Text {
  require not balls.is_empty()

  last = balls.size - 1
  if last == 0 { return "{balls[0]}" }
  "{balls[..last].map(number => "{number}").join(", ")} and {balls[last]}"
}

// These two say what must never happen, without going by the formula. The words never contradict
// the verdict, and no ball is passed over for one that has done less to be named.
pub proof fn only_the_test_reports_bias(tested: Trial) {
  claim if words(tested) != "" { wording.headline(tested).starts_with("Bias found") }
}

pub proof fn the_furthest_out_are_named(tested: Trial, more: Number, fewer: Number) {
  require tested.tally.wins(more) >= tested.tally.wins(fewer)

  claim if named_side(tested, fewer) == :above { named_side(tested, more) == :above }
  claim if named_side(tested, more) == :below { named_side(tested, fewer) == :below }
}
