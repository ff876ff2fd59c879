// Goes on drawing until the balls, from 1 to 20, have these wins. They take turns while they can.
fn drawn_to(wins: [Int], take tested: Trial = Trial()) -> Trial {
  while tested.tally.draws < wins.sum() {
    for number in numbers.all() {
      if tested.tally.wins(number) < wins[number - 1] { tested.record(number) }
    }
  }

  tested
}

fn ball_1_ahead() -> Trial { drawn_to([30, 8] + List.filled(18, 9)) }

test "the balls above the band are named, and then those below it" {
  tested = drawn_to([19, 3, 7, 11, 19, 13, 16, 12, 14, 8, 11, 11, 3, 0, 7, 6, 4, 9, 26, 1])
  expect words(tested) == "Biased toward 1, 5 and 19. Biased against 2, 13, 14 and 20."
  expect numbers.all().filter(number => named_side(tested, number) == :above) == [1, 5, 19]
  expect numbers.all().filter(number => named_side(tested, number) == :below) == [2, 13, 14, 20]
}

test "at 200 draws, 17 wins and 3 are outside the band, and 16 and 4 are inside" {
  expect words(drawn_to([17, 16, 3, 4, 25, 0, 5] + List.filled(13, 10)))
    == "Biased toward 1 and 5. Biased against 3 and 6."
}

test "the words follow the draws, while the verdict stays with its look" {
  expect words(ball_1_ahead()) == "Biased toward 1."

  later = drawn_to([30, 70] + List.filled(14, 28) + List.filled(4, 27), tested: ball_1_ahead())
  expect words(later) == "Biased toward 2."
  expect wording.headline(later) == "Bias found at 200 draws"
}

test "a ball that's exactly on the band's edge is inside" {
  tested = drawn_to([114, 115, 76, 75] + List.filled(16, 95), tested: ball_1_ahead())
  expect tested.tally.draws == 1900 and words(tested) == "Biased toward 2. Biased against 4."
}

test "bias can be found with no ball to name" {
  tested = drawn_to(List.filled(10, 15) + List.filled(10, 5))
  expect wording.headline(tested) == "Bias found at 200 draws" and words(tested) == ""
}

test "the second sentence can stand alone" {
  expect words(drawn_to(List.filled(8, 13) + List.filled(8, 12) + [0, 0, 0, 0]))
    == "Biased against 17, 18, 19 and 20."
}

test "no ball is named unless a look has failed, however far it is outside the band" {
  (wins, verdict) = each(
    ([199] + List.filled(19, 0), "Too few draws"),
    ([29] + List.filled(19, 9), "No bias found yet"),
    ([560, 440] + List.filled(18, 500), "No bias found"),
  )

  tested = drawn_to(wins.map(count => Int(count)))
  expect wording.headline(tested) == verdict and side_of_band(tested.tally, 1) == :above
  expect words(tested) == "" and numbers.all().all(number => named_side(tested, number) is none)
}
