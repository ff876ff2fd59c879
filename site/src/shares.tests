import ./tally { tally_of }

fn percents(tally: Tally, loaded: Loading) -> List<Int?> {
  List.filled_by(rows, row => percent_from(row, tally, loaded))
}

test "a row's share goes by where its balls were loaded" {
  // Ball 1 has 50 of the 88 draws, ball 2 has 20, and the others have one each.
  tally = tally_of(50, 20, 1)
  expect percents(tally, Loading.in_order()) == [83, 6, 6, 6]
  expect percents(tally, Loading.in_order().reversed()) == [6, 6, 6, 83]

  var numbers = Loading.in_order().numbers
  numbers.swap(1, 10)
  expect percents(tally, Loading.of(numbers) else panic("a ball is missing")) == [61, 6, 27, 6]
}

test "there are no shares before the first draw" {
  expect percents(Tally(), Loading.in_order()) == [none, none, none, none]
}
