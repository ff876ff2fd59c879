// How the wins are shared among the rack's rows, which shows whether the loading order matters.
import ./loading { Loading, columns, rows }
import ./numbers { Number }
import ./tally { Tally }

// Row 0 is the bottom one.
pub type Row = Int where 0 <= it < rows

pub fn row_of(number: Number, loaded: Loading) -> Row {
  claim loaded.numbers[5 * result..5 * result + 5].has(number)

  loaded.place_of(number) / columns
}

// The wins of the balls that were loaded in a row, whatever their numbers are.
fn wins_from(row: Row, tally: Tally, loaded: Loading) -> Int {
  claim result == loaded.numbers[5 * row..5 * row + 5].sum(number => tally.wins(number))

  loaded.numbers[row * columns..(row + 1) * columns].sum(number => tally.wins(number))
}

// Each draw belongs to just one row.
pub proof fn the_rows_share_all_draws(tally: Tally, loaded: Loading) {
  claim wins_from(0, tally, loaded)
      + wins_from(1, tally, loaded)
      + wins_from(2, tally, loaded)
      + wins_from(3, tally, loaded)
    == tally.draws

  // A loading only reorders the balls, so their wins still add up to the draws.
  spec in_order = Loading.in_order().numbers
  prove is_permutation(loaded.numbers, in_order)
  prove loaded.numbers.sum(number => tally.wins(number)) == tally.draws
}

// A row's share of the draws, to the nearest percent. It's none until there's a draw.
pub fn percent_from(row: Row, tally: Tally, loaded: Loading) -> Int? {
  claim if result is some(percent) {
    tally.draws > 0
      and 2 * (percent * tally.draws - 100 * wins_from(row, tally, loaded)).abs() <= tally.draws
  } else {
    tally.draws == 0
  }

  if tally.draws == 0 { return none }
  (200 * wins_from(row, tally, loaded) + tally.draws) / (2 * tally.draws)
}
