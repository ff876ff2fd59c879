// The record of experiments. One that was given up is kept too, since showing only those that found
// something would be a bias of its own.
import fields
import json { Json }
import ./chamber { Blower, Tube }
import ./loading { Loading }
import ./setup { Setup }
import ./trial { Trial }
import ./wording

// `caught_at` is the number of draws at the look that failed, if one did.
pub data Entry {
  number: Int,
  mixing: Text,
  heavy: Text,
  build: Text,
  draws: Int,
  caught_at: Int?,
  verdict: Text,
}

pub Entry is fields.Fields
pub Entry is Json

// An experiment is written down once it has had its first look.
pub fn with_entry(entries: [Entry], setup: Setup, tested: Trial) -> List<Entry> {
  claim if tested.tally.draws < 200 {
    result == entries
  } else {
    result.size == entries.size + 1
      and result[1..] == entries
      and result[0].draws == tested.tally.draws
      and result[0].verdict == wording.headline(tested)
      and result[0].caught_at == tested.looks.first_where(look => look.is_too_uneven())?.draws
  }

  if tested.looks.is_empty() { return entries }
  entry = Entry {
    number: entries.size + 1,
    mixing: wording.mixing_time(setup),
    heavy: heavy_balls(setup),
    build: build(setup),
    draws: tested.tally.draws,
    caught_at: if tested.verdict() is :biased(draws) { draws } else { none },
    verdict: wording.headline(tested),
  }

  [entry] + entries
}

// What an entry says of its machine, in one line.
pub fn describe(setup: Setup) -> Text {
  heavy = if setup.heavy.is_empty() { "none heavy" } else { "heavy {heavy_balls(setup)}" }
  "{wording.mixing_time(setup)} · {heavy} · {build(setup)}"
}

fn heavy_balls(setup: Setup) -> Text {
  if setup.heavy.is_empty() { return "None" }
  "{setup.heavy.map(number => "{number}").join(", ")} (+{setup.extra_percent}%)"
}

fn build(setup: Setup) -> Text {
  var changes = List<Text>()
  if setup.loading != Loading.in_order() { changes.push("reordered") }
  if setup.blower != (Blower {}) { changes.push("blower moved") }
  if setup.tube != (Tube {}) { changes.push("tube moved") }
  if not setup.baffles.is_empty() {
    changes.push(setup.baffles.size.with_noun("baffle", "baffles"))
  }

  if changes.is_empty() { "standard" } else { changes.join(", ") }
}
