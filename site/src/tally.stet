// How often each number has been drawn, and how far that is from a fair share.
import json { Json }
import ./numbers { Number, ball_count }

// This is the table value that chi-square exceeds by chance once in 200 times, for the 19 degrees
// of freedom that 20 numbers have. It's in thousandths, so that no rounding can decide a verdict.
pub const limit_in_thousandths = 38_582

pub type Tally { pub readonly counts: List<Size>, pub readonly draws: Size }
  where counts.size == ball_count
  claim @draws == @counts.sum()

pub Tally is Json

pub fn Tally.new() -> Tally {
  claim result.draws == 0

  Tally { counts: List.filled(ball_count, 0), draws: 0 }
}

pub fn Tally.wins(self, number: Number) -> Size { @counts[number - 1] }

pub fn Tally.add(edit self, number: Number) {
  claim @draws == old @draws + 1
  claim every other: Number { @wins(other) == old @wins(other) + Int(other == number) }

  @counts[number - 1] += 1
  @draws += 1
}

// Pearson's chi-square is this over 20 times the draws. Scaling it keeps the sum in whole numbers.
fn Tally.squared_gaps(self) -> Int {
  @counts.sum(wins => (ball_count * wins - @draws) * (ball_count * wins - @draws))
}

// Whether chi-square is over the limit.
pub fn Tally.is_too_uneven(self) -> Bool {
  claim result
    == (1000 * @counts.sum(wins => (20 * wins - @draws) * (20 * wins - @draws))
      > 38_582 * 20 * @draws)

  1000 * @squared_gaps() > limit_in_thousandths * ball_count * @draws
}

// This is only for showing. Verdicts go by `is_too_uneven`.
pub fn Tally.chi_square(self) -> F64 {
  if @draws == 0 { 0.0 } else { F64(@squared_gaps()) / F64(ball_count * @draws) }
}

// These two say what must never happen, without going by the formula. A perfectly even tally is
// never accused, and a ball that has missed 1,000 draws in a row is never overlooked.
pub proof fn even_wins_pass(tally: Tally) {
  claim if tally.counts.all(wins => ball_count * wins == tally.draws) { not tally.is_too_uneven() }
}

pub proof fn a_ball_that_never_wins_fails(tally: Tally, number: Number) {
  claim if tally.draws >= 1000 and tally.wins(number) == 0 { tally.is_too_uneven() }
}
