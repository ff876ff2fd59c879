import ./experiment { landed, scripted }
import ./numbers { Number }

pub fn in_turn(draws: Int) -> List<Number> { List.filled_by(draws, at => at % 20 + 1) }

// Balls 1 and 2 win this often, and each of the others nine times.
pub fn nine_each_but(first: Int, second: Int) -> List<Number> {
  var winners: List<Number> = in_turn(180).filter(number => number > 2)
  winners.grow_by(first, 1)
  winners.grow_by(second, 2)
  winners
}

// How a repeat ends if its draws are even, except that ball 1 wins the last 200 of this many.
pub fn caught_at(draws: Int) -> Ending {
  ending_after(0, in_turn(draws - 200) + List.filled(200, 1))
}

pub fn not_caught() -> Ending { ending_after(0, in_turn(10_000)) }

pub fn too_few(draws: Int) -> Ending { ending_after(1000 - draws, in_turn(draws)) }

pub fn ending_after(empty_runs: Int, winners: [Number]) -> Ending {
  Ending.of(landed(scripted(empty_runs, winners))) else panic("it hasn't ended")
}

test "199 winners in 1,000 runs are too few, and those still flying are among its draws" {
  expect Ending.of(scripted(800, in_turn(199))) is none

  ended = Ending.of(scripted(801, in_turn(199))) else panic("it hasn't ended")
  expect ended.outcome == :too_few_draws and ended.tally.draws == 199
  expect ended.tally.wins(19) == 10 and ended.tally.wins(20) == 9
}

test "a 200th winner in run 1,001 is too late, even if the look that it fills fails" {
  overrun = landed(scripted(801, List.filled(200, 7)))
  expect overrun.trial.verdict() == :biased(200)
  expect Ending.of(overrun)?.outcome == :too_few_draws and Ending.of(overrun)?.tally.draws == 199
}

test "with 200 winners in 1,000 runs the look is taken, though the last was still flying" {
  flying = scripted(800, in_turn(200))
  expect flying.runs == 1000 and Ending.of(flying) is none

  passed = landed(flying)
  expect passed.trial.verdict() == :nothing_yet(200) and Ending.of(passed) is none
  expect Ending.of(landed(scripted(800, List.filled(200, 7))))?.outcome == :caught
}

test "a repeat that's caught has just the draws of the look that failed" {
  ended =
    Ending.of(landed(scripted(0, nine_each_but(30, 8) + in_turn(41)))) else panic("it hasn't ended")
  expect ended.outcome == :caught and ended.tally.chi_square().to_fixed(1) == "42.2"
  expect ended.tally.counts == [30, 8] + List.filled(18, 9)
}

test "a repeat goes on while its looks pass, and isn't caught once all ten have" {
  first = nine_each_but(29, 9)
  going = landed(scripted(0, first + in_turn(9799)))
  expect going.trial.looks[0].chi_square().to_fixed(1) == "38.0" and Ending.of(going) is none

  ended = Ending.of(landed(scripted(0, first + in_turn(9830))))
  expect ended?.outcome == :not_caught and ended?.tally.draws == 10_000
}
