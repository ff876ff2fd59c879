fn trial_of(draws: Int, winner: fn(Int) -> Number) -> Trial {
  var tested = Trial()
  for k in 0..draws { tested.record(winner(k)) }
  tested
}

test "a pass says how large an edge could still be hiding" {
  tested = trial_of(450, k => k % 20 + 1)
  expect headline(tested) == "No bias found yet"
  expect explanation(tested)
    == "The look at 400 draws passed. That's too few to count on catching a ball that wins less than 2.2 times its share."
}

test "passing every look isn't called proof" {
  tested = trial_of(10_000, k => k % 20 + 1)
  expect headline(tested) == "No bias found"
  expect explanation(tested)
    == "All ten looks passed. That isn't proof, since a ball that wins less than 1.2 times its share could be missed."
}

test "a failure gives the figures from the look that failed, and not later ones" {
  // Ball 7 never wins, and its 50 draws in each 1,000 are shared by balls 1 to 5.
  tested = trial_of(1400, k => if k % 20 == 6 { k / 20 % 5 + 1 } else { k % 20 + 1 })
  expect headline(tested) == "Bias found at 700 draws"
  expect explanation(tested)
    == "Chi-square reached 42.0, past the limit. Ball 7 was furthest out, with 0 wins where 35 would be fair."
}

fn figure_in(text: Str) -> F64 { text.to_float() else panic("{text} isn't a number") }

test "a look that only just fails shows a chi-square that's over the limit shown" {
  // Ten wins are expected, so chi-square is 2 * (100 + 64 + 25 + 4) / 10, or 38.6.
  wins = [20, 0, 18, 2, 15, 5, 12, 8] + List.filled(12, 10)
  winners = numbers.all().flat_map(number => List.filled(wins[number - 1], number))
  tested = trial_of(200, k => winners[k])
  expect explanation(tested).starts_with("Chi-square reached 38.6, past the limit.")
  expect figure_in(limit()) < 38.6
}

// A tally in which pairs of balls are over and under their share, by gaps whose squares add up to
// `squares`. Its chi-square is 40 * squares / draws.
fn uneven_tally(draws: Int, squares: Int) -> Tally {
  share = draws / 20
  var look = Tally(), left = squares
  for pair in 0..10 {
    gap = min(F64(left).sqrt().to_int_clamped(), share)
    left -= gap * gap
    for _ in 0..share + gap { look.add(2 * pair + 1) }
    for _ in 0..share - gap { look.add(2 * pair + 2) }
  }

  look
}

// This tries every chi-square from 38 to 39 that any look can have.
test "each figure shown for a look is over the limit shown just when that look fails" {
  draws = trial.plan[each(0..trial.plan.size)]
  for squares in draws * 38 / 40..=draws * 39 / 40 {
    look = uneven_tally(draws, squares)
    expect look.chi_square() == F64(40 * squares) / F64(draws)

    on_bar = figure_in(bar_figure(look))
    expect (on_bar > figure_in(limit())) == look.is_too_uneven()
    expect (on_bar - look.chi_square()).abs() < 0.6
    if look.is_too_uneven() {
      in_words = evidence(look).words().list()[2].replace(",", "")
      expect figure_in(in_words) > figure_in(limit())
    }
  }
}
