test "moving a ball shifts the ones in between" {
  var loading = Loading.in_order()
  loading.move(0, 3)
  expect loading.numbers[..5] == [2, 3, 4, 1, 5]
  expect loading.place_of(1) == 3

  loading.move(3, 0)
  expect loading == Loading.in_order()
}

test "a reversed loading puts ball 20 in first" {
  var loading = Loading.in_order()
  loading.reverse()
  expect loading.numbers[..3] == [20, 19, 18]
}

test "shuffling changes the order and nothing else" (seed: u16) {
  var loading = Loading.in_order()
  loading.shuffle(seed)
  expect loading != Loading.in_order()
  expect loading.numbers.sorted() == Loading.in_order().numbers
}
