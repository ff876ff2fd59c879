fn trial_of(draws: Int, winner: fn(Int) -> Number) -> Trial {
  var tested = Trial()
  for k in 0..draws { tested.record(winner(k)) }
  tested
}

test "a pass says how large an edge could still be hiding" {
  tested = trial_of(450, k => k % 20 + 1)
  expect headline(tested) == "No bias found yet"
  expect explanation(tested)
    == "The look at 400 draws passed. That's too few to count on catching a ball that wins less than 2.2 times its share."
}

test "passing every look isn't called proof" {
  tested = trial_of(10_000, k => k % 20 + 1)
  expect headline(tested) == "No bias found"
  expect explanation(tested)
    == "All ten looks passed. That isn't proof, since a ball that wins less than 1.2 times its share could be missed."
}

test "a failure gives the figures from the look that failed, and not later ones" {
  // Ball 7 never wins, and its 50 draws in each 1,000 are shared by balls 1 to 5.
  tested = trial_of(1400, k => if k % 20 == 6 { k / 20 % 5 + 1 } else { k % 20 + 1 })
  expect headline(tested) == "Bias found at 700 draws"
  expect explanation(tested)
    == "Chi-square reached 42.0, past the limit. Ball 7 was furthest out, with 0 wins where 35 would be fair."
}

fn figure_in(text: Str) -> F64 { text.to_float() else panic("{text} isn't a number") }

test "a look that only just fails shows a chi-square that's over the limit shown" {
  // Ten wins are expected, so chi-square is 2 * (100 + 64 + 25 + 4) / 10, or 38.6.
  wins = [20, 0, 18, 2, 15, 5, 12, 8] + List.filled(12, 10)
  winners = numbers.all().flat_map(number => List.filled(wins[number - 1], number))
  tested = trial_of(200, k => winners[k])
  expect explanation(tested).starts_with("Chi-square reached 38.6, past the limit.")
  expect figure_in(limit()) < 38.6
}
