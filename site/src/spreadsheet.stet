// A study's finished repeats, as CSV.
import csv
import ./ending { Outcome }
import ./numbers
import ./planning { letter }
import ./setup { Setup }
import ./study { Repeat, Study }

const headings: List<Text> = [
  "machine", "repeat", "mixing_seconds", "heavy", "extra_percent", "outcome", "draws",
]

// No cell has words that someone typed, so none needs guarding against formulas.
pub fn csv_of(shown: Study) -> Text {
  var writer = csv.Writer.for_programs(',')
  writer.write_row(headings + numbers.all().map(number => "wins_{number}"))
  for done in shown.finished {
    writer.write_row(cells_of(done, shown.plan.machines[done.turn.machine]))
  }

  writer.take_text()
}

fn cells_of(done: Repeat, setup: Setup) -> List<Text> {
  about: List<Text> = [
    letter(done.turn.machine),
    "{done.turn.repeat}",
    (F64(setup.mixing_tenths) / 10.0).to_fixed(1),
    setup.heavy.map(number => "{number}").join(" "),
    if setup.heavy.is_empty() { "0" } else { "{setup.extra_percent}" },
    outcome_words(done.ending.outcome),
    "{done.ending.tally.draws}",
  ]

  about + done.ending.tally.counts.map(wins => "{wins}")
}

table outcome_words(outcome: Outcome) -> Str {
  :caught        => "caught"
  :not_caught    => "not caught"
  :too_few_draws => "too few draws"
}
