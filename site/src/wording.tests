fn trial_of(draws: Int, winner: fn(Int) -> Number) -> Trial {
  var tested = Trial()
  for k in 0..draws { tested.record(winner(k)) }
  tested
}

test "a pass says how large an edge could still be hiding" {
  tested = trial_of(450, k => k % 20 + 1)
  expect headline(tested) == "No bias found yet"
  expect explanation(tested)
    == "The look at 400 draws passed. That's too few to count on catching a ball that wins less than 2.2 times its share."
}

test "passing every look isn't called proof" {
  tested = trial_of(10_000, k => k % 20 + 1)
  expect headline(tested) == "No bias found"
  expect explanation(tested)
    == "All ten looks passed. That isn't proof, since a ball that wins less than 1.2 times its share could be missed."
}

test "a failure gives the figures from the look that failed, and not later ones" {
  // Ball 7 never wins, and its 50 draws in each 1,000 are shared by balls 1 to 5.
  tested = trial_of(1400, k => if k % 20 == 6 { k / 20 % 5 + 1 } else { k % 20 + 1 })
  expect headline(tested) == "Bias found at 700 draws"
  expect explanation(tested)
    == "Chi-square reached 42.0, past the limit. Ball 7 was furthest out, with 0 wins where 35 would be fair."
}
