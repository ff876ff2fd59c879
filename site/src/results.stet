// What the page says of a study.
import ./ending { Ending }
import ./planning { Position, letter }
import ./study { Study }
import ./trial

pub fn progress(shown: Study) -> Text {
  if shown.turn() is some(turn) {
    "Running {letter(turn.machine)}, repeat {turn.repeat} of {shown.plan.repeats}"
  } else if shown.is_complete() {
    "Completed all {shown.planned()} repeats"
  } else {
    "Stopped after {shown.finished.size} of {shown.planned()} repeats"
  }
}

// ## The dots

pub type Column = look(Int) | not_caught | too_few_draws

// The axis that all of the machines' rows share.
pub const columns: List<Column> =
  trial.plan.map(draws => Column.look(draws)) + [Column.not_caught, Column.too_few_draws]

pub fn dots_under(column: Column, endings: [Ending]) -> Size {
  claim result == match column {
    :look(draws) => endings.count(ended => ended.outcome == :caught and ended.tally.draws == draws)
    :not_caught => endings.count(ended => ended.outcome == :not_caught)
    :too_few_draws => endings.count(ended => ended.outcome == :too_few_draws)
  }

  endings.count(ended => column_of(ended) == column)
}

fn column_of(ended: Ending) -> Column {
  // No dot falls off the axis, or is drawn twice.
  claim columns.count_of(result) == 1

  match ended.outcome {
    :caught => :look(ended.tally.draws)
    :not_caught => :not_caught
    :too_few_draws => :too_few_draws
  }
}

// ## Summing up

pub data Summary { how_often: Text, how_soon: Text }

// Only a completed study is summed up, so nobody can stop at an answer that they like.
pub fn summary(shown: Study, machine: Position) -> Summary? {
  claim (result is none) == (shown.finished.size < shown.plan.machines.size * shown.plan.repeats)
  claim if result is some(words) and machine < shown.plan.machines.size {
    caught =
      shown.finished.count(done => done.turn.machine == machine and done.ending.outcome == :caught)
    words.how_often == "Caught in {caught} of {shown.plan.repeats}"
      and words.how_soon == how_soon(shown.endings_of(machine))
  }

  if not shown.is_complete() { return none }
  endings = shown.endings_of(machine)
  Summary { how_often: how_often(endings), how_soon: how_soon(endings) }
}

fn how_often(endings: [Ending]) -> Text {
  "Caught in {endings.count(ended => ended.outcome == :caught)} of {endings.size}"
}

// Whether half of a row's dots stand under this look or an earlier one.
spec fn is_half_by(look: Int, endings: [Ending]) -> Bool {
  2 * endings.count(ended => column_of(ended) is :look(draws) and draws <= look) >= endings.size
}

fn how_soon(endings: [Ending]) -> Text {
  claim result
    == if dots_under(:too_few_draws, endings) > 0 {
      "Too few draws to say"
    } else if trial.plan.first_where(look => is_half_by(look, endings)) is some(earliest) {
      "Half were caught by {earliest.with_commas()} draws"
    } else {
      "Fewer than half were caught"
    }

  if endings.any(ended => ended.outcome == :too_few_draws) { return "Too few draws to say" }
  for at, look in trial.plan {
    invariant every earlier in 0..at { not is_half_by(trial.plan[earlier], endings) }

    caught = endings.count(ended => ended.outcome == :caught and ended.tally.draws <= look)
    prove is_half_by(look, endings) == (2 * caught >= endings.size)
    if 2 * caught >= endings.size { return "Half were caught by {look.with_commas()} draws" }
  }

  "Fewer than half were caught"
}
