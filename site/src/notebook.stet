// The record of experiments. One that was given up is kept too, since showing only those that found
// something would be a bias of its own.
import fields
import json { Json }
import ./chamber { Blower, Tube }
import ./ending { Ending }
import ./loading { Loading }
import ./planning { letter }
import ./setup { Setup }
import ./study { Study }
import ./trial { Trial, Verdict }
import ./wording

// `caught_at` is the number of draws at the look that failed, if one did. `mark` says which
// repeat of which study it was, and is empty for any other experiment.
pub data Entry {
  number: Int,
  mixing: Text,
  heavy: Text,
  build: Text,
  draws: Int,
  caught_at: Int?,
  verdict: Text,
  mark: Text = "",
}

pub Entry is fields.Fields
pub Entry is Json

// An experiment is written down once it has had its first look.
pub fn with_entry(entries: [Entry], setup: Setup, tested: Trial, mark: Str) -> List<Entry> {
  claim if tested.tally.draws < 200 {
    result == entries
  } else {
    result.size == entries.size + 1
      and result[1..] == entries
      and result[0].mark == mark
      and result[0].draws == tested.tally.draws
      and result[0].verdict == wording.headline(tested)
      and result[0].caught_at == tested.looks.first_where(look => look.is_too_uneven())?.draws
  }

  if tested.looks.is_empty() { return entries }
  [entry_of(entries.size + 1, setup, tested.tally.draws, tested.verdict(), mark)] + entries
}

// A finished repeat goes by the same rule, but has only the draws that it ended with.
pub fn with_repeat(entries: [Entry], setup: Setup, ended: Ending, mark: Str) -> List<Entry> {
  claim if ended.tally.draws < 200 {
    result == entries
  } else {
    result.size == entries.size + 1
      and result[1..] == entries
      and result[0].mark == mark
      and result[0].draws == ended.tally.draws
      and if ended.outcome == :caught {
        result[0].caught_at == ended.tally.draws
          and result[0].verdict == "Bias found at {ended.tally.draws.with_commas()} draws"
      } else {
        result[0].caught_at is none and result[0].verdict == "No bias found"
      }
  }

  draws = ended.tally.draws
  verdict: Verdict = match ended.outcome {
    :caught => :biased(draws)
    :not_caught => :nothing_found(draws)
    :too_few_draws => return entries
  }

  [entry_of(entries.size + 1, setup, draws, verdict, mark)] + entries
}

// The mark of the repeat that's running, if one is.
pub fn mark_of(running: Study) -> Text {
  turn = running.turn() else return ""
  "Study {running.number}, {letter(turn.machine)}, repeat {turn.repeat}"
}

fn entry_of(number: Int, setup: Setup, draws: Int, verdict: Verdict, mark: Str) -> Entry {
  Entry {
    number,
    mixing: wording.mixing_time(setup),
    heavy: heavy_balls(setup),
    build: build(setup),
    draws,
    caught_at: if verdict is :biased(look) { look } else { none },
    verdict: wording.verdict_words(verdict),
    mark,
  }
}

// What an entry says of its machine, in one line.
pub fn describe(setup: Setup) -> Text {
  heavy = if setup.heavy.is_empty() { "none heavy" } else { "heavy {heavy_balls(setup)}" }
  "{wording.mixing_time(setup)} · {heavy} · {build(setup)}"
}

fn heavy_balls(setup: Setup) -> Text {
  if setup.heavy.is_empty() { return "None" }
  "{setup.heavy.map(number => "{number}").join(", ")} (+{setup.extra_percent}%)"
}

fn build(setup: Setup) -> Text {
  var changes = List<Text>()
  if setup.loading != Loading.in_order() { changes.push("reordered") }
  if setup.blower != (Blower {}) { changes.push("blower moved") }
  if setup.tube != (Tube {}) { changes.push("tube moved") }
  if not setup.baffles.is_empty() {
    changes.push(setup.baffles.size.with_noun("baffle", "baffles"))
  }

  if changes.is_empty() { "standard" } else { changes.join(", ") }
}
