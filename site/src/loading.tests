test "a loading can't repeat a number or leave one out" {
  var numbers = Loading.in_order().numbers
  numbers.swap(0, 3)
  expect Loading.of(numbers)?.place_of(1) == 3
  expect Loading.of(numbers[1..]) is none

  numbers[0] = 1
  expect Loading.of(numbers) is none
}

test "a reversed loading puts ball 20 in first" {
  loading = Loading.in_order().reversed()
  expect loading.numbers[..3] == [20, 19, 18]
}

test "shuffling changes the order and nothing else" (seed: u16) {
  loading = Loading.in_order().shuffled(seed)
  expect loading != Loading.in_order()
  expect loading.numbers.sorted() == Loading.in_order().numbers
}
