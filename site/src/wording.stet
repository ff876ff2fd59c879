// What the page says about a run and about the test. It never calls a machine fair, since no test
// can show that.
import ./hall { Hall, MachineId }
import ./numbers { Number, ball_count }
import ./rig
import ./setup { Setup }
import ./tally { Tally }
import ./trial { Trial, Verdict }

pub fn mixing_time(setup: Setup) -> Text { "{(F64(setup.mixing_tenths) / 10.0).to_fixed(1)} s" }

// It's empty while the balls are flying, so as not to hide them.
pub fn caption(hall: Hall, id: MachineId) -> Text {
  claim if hall.machines[id].winner is some(number) {
    result == "Machine {id + 1} drew ball {number}"
  } else {
    result == "Machine {id + 1} is loaded" or result == "No ball found the tube" or result == ""
  }

  // It only gives up on a run once the gate has had its whole time.
  claim (result == "No ball found the tube")
    == (hall.machines[id].winner is none
      and hall.machines[id].tick >= hall.rig.opening_tick() + rig.drawing_ticks)

  machine = hall.machines[id]
  match hall.rig.phase_at(machine.tick) {
    :racked => "Machine {id + 1} is loaded"
    _ if machine.winner is some(number) => "Machine {id + 1} drew ball {number}"
    :resting => "No ball found the tube"
    else => ""
  }
}

pub fn headline(tested: Trial) -> Text {
  claim result.starts_with("Bias found") == tested.has_failed_look()
  claim (result == "Too few draws") == (tested.tally.draws < 200)
  claim (result == "No bias found yet")
    == (200 <= tested.tally.draws < 10_000 and not tested.has_failed_look())
  claim (result == "No bias found")
    == (tested.tally.draws >= 10_000 and not tested.has_failed_look())
  claim every look in tested.looks {
    if look.is_too_uneven() { result == "Bias found at {look.draws.with_commas()} draws" }
  }

  verdict_words(tested.verdict())
}

pub fn verdict_words(verdict: Verdict) -> Text {
  match verdict {
    :too_few_draws => "Too few draws"
    :nothing_yet(_) => "No bias found yet"
    :biased(draws) => "Bias found at {draws.with_commas()} draws"
    :nothing_found(_) => "No bias found"
  }
}

pub fn explanation(tested: Trial) -> Text {
  claim if tested.has_failed_look() {
    result.starts_with("Chi-square reached ")
  } else if tested.tally.draws < 200 {
    result.starts_with("The first look comes at ")
  } else if tested.tally.draws < 10_000 {
    result.starts_with("The look at ")
  } else {
    result.starts_with("All ten looks passed. That isn't proof")
  }

  look = tested.looks.last()
    else return "The first look comes at {trial.plan[0]} draws. Until then, the test says nothing either way."
  edge = "{trial.smallest_visible_edge(look.draws).to_fixed(1)} times its share"
  match tested.verdict() {
    :biased(_) => evidence(look)
    :nothing_found(_) => "All ten looks passed. That isn't proof, since a ball that wins less than {edge} could be missed."
    else => "The look at {look.draws.with_commas()} draws passed. That's too few to count on catching a ball that wins less than {edge}."
  }
}

// It isn't rounded, or the page would announce a different test from the one that it runs.
pub fn limit() -> Text { (F64(tally.limit_in_thousandths) / 1000.0).to_fixed(3) }

pub fn look_label(draws: Int) -> Text {
  if draws < 1000 { "{draws}" } else { "{F64(draws) / 1000.0}k" }
}

// The whole number that's written on a look's bar. A pass is never rounded up past the limit.
pub fn bar_figure(look: Tally) -> Text {
  highest_pass = (F64(tally.limit_in_thousandths) / 1000.0).floor()
  figure = if look.is_too_uneven() {
    look.chi_square()
  } else {
    min(look.chi_square(), highest_pass)
  }

  figure.to_fixed(0)
}

fn evidence(look: Tally) -> Text {
  number = furthest_from_share(look)
  "Chi-square reached {look.chi_square().to_fixed(1)}, past the limit. Ball {number} was furthest out, with "
    + "{look.wins(number).with_noun("win", "wins")} where {look.draws / ball_count} would be fair."
}

fn furthest_from_share(look: Tally) -> Number {
  claim every other: Number {
    (20 * look.wins(other) - look.draws).abs() <= (20 * look.wins(result) - look.draws).abs()
  }

  var furthest: Number = 1
  for number in 2..=ball_count {
    if gap(look, number) > gap(look, furthest) { furthest = number }
  }

  furthest
}

fn gap(look: Tally, number: Number) -> Int { (ball_count * look.wins(number) - look.draws).abs() }
