import ./ending { caught_at, not_caught, too_few }
import ./setup { Setup }
import ./study { study_of }

fn summed_up(endings: [Ending]) -> List<Text> {
  words = summary(study_of([Setup {}], endings.size, endings), 0) else panic("it isn't complete")
  [words.how_often, words.how_soon]
}

test "the summary names the earliest look that had caught half of all the repeats" {
  seven = [3000, 400, 700, 1500, 700, 2000, 1000].map(caught_at) + List.filled(3, not_caught())
  expect summed_up(seven) == ["Caught in 7 of 10", "Half were caught by 1,500 draws"]
  expect columns.map(column => dots_under(column, seven)) == [0, 1, 2, 1, 1, 1, 1, 0, 0, 0, 3, 0]

  three = [200, 400, 10_000].map(caught_at) + List.filled(2, not_caught())
  expect summed_up(three) == ["Caught in 3 of 5", "Half were caught by 10,000 draws"]
  expect columns.map(column => dots_under(column, three)) == [1, 1, 0, 0, 0, 0, 0, 0, 0, 1, 2, 0]
}

test "two of five is fewer than half" {
  expect summed_up(List.filled(2, caught_at(200)) + List.filled(3, not_caught()))
    == ["Caught in 2 of 5", "Fewer than half were caught"]
}

test "one repeat with too few draws is enough to say nothing of how soon" {
  expect summed_up(List.filled(4, caught_at(200)) + [too_few(199)])
    == ["Caught in 4 of 5", "Too few draws to say"]
}

test "a machine that has had all its repeats isn't summed up while another has one to go" {
  var nearly = study_of([Setup {}, Setup { mixing_tenths: 20 }], 5, List.filled(9, caught_at(200)))
  expect summary(nearly, 0) is none and progress(nearly) == "Running B, repeat 5 of 5"

  nearly.stop()
  expect summary(nearly, 0) is none and progress(nearly) == "Stopped after 9 of 10 repeats"
}
