// A tally in which number 1 has `first` wins, number 2 has `second`, and the others have `rest`.
pub fn tally_of(first: Int, second: Int, rest: Int) -> Tally {
  var tally = Tally()
  for number in 1..=ball_count {
    wins = match number {
      1 => first
      2 => second
      else => rest
    }

    for _ in 0..wins { tally.add(number) }
  }

  tally
}

test "chi-square matches a sum done by hand" {
  // Ten wins are expected, so this is (6 * 6 + 6 * 6) / 10.
  expect tally_of(16, 4, 10).chi_square() == 7.2
  expect tally_of(10, 10, 10).chi_square() == 0.0
  expect Tally().chi_square() == 0.0
}

test "the limit lies between a chi-square of 38.44 and one of 40.96" {
  expect not tally_of(81, 19, 50).is_too_uneven()
  expect tally_of(82, 18, 50).is_too_uneven()
}

test "the limit leaves one chance in 200 in the tail of the chi-square curve" {
  // The curve for 19 degrees of freedom has the shape of x^8.5 e^(-x/2).
  var whole = 0.0, tail = 0.0
  for thousandths in 0..200_000 {
    x = (F64(thousandths) + 0.5) / 1000.0
    height = x.pow(8.5) * (-x / 2.0).exp()
    whole += height
    if thousandths >= limit_in_thousandths { tail += height }
  }

  expect (tail / whole - 1.0 / 200.0).abs() < 0.000001
}
