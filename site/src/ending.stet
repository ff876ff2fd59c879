// When a study's repeat is over, and which draws are its own.
import json { Json }
import ./experiment { Experiment, early_runs }
import ./tally { Tally }
import ./trial

pub type Outcome = caught | not_caught | too_few_draws
pub Outcome is Json

// `tally` has the draws of the last look, or of the early runs if those had too few.
pub type Ending { pub readonly outcome: Outcome, pub readonly tally: Tally }
  claim match @outcome {
    :caught => trial.plan.has(@tally.draws)
    :not_caught => @tally.draws == 10_000
    :too_few_draws => @tally.draws < 200
  }

pub Ending is Json

// This is none while the repeat has to go on.
pub fn Ending.of(repeat: Experiment) -> Ending? {
  spec is_starved = repeat.runs >= 1000 and repeat.early_wins.draws < 200
  claim result?.outcome
    == if is_starved {
      some(Outcome.too_few_draws)
    } else if repeat.trial.has_failed_look() {
      some(Outcome.caught)
    } else if repeat.trial.looks.size == 10 {
      some(Outcome.not_caught)
    } else {
      none
    }

  claim if result is some(ended) {
    if is_starved {
      ended.tally == repeat.early_wins
    } else {
      repeat.trial.looks.last() == ended.tally
    }
  }

  // Nobody who checks a repeat's draws by hand will find that it was wrongly caught, or let off.
  claim if result is some(ended) and ended.tally.draws >= 200 {
    (ended.outcome == :caught) == ended.tally.is_too_uneven()
  }

  if repeat.runs >= early_runs and repeat.early_wins.draws < trial.plan[0] {
    return Ending { outcome: :too_few_draws, tally: repeat.early_wins }
  }

  look = try repeat.trial.looks.last()
  match repeat.trial.verdict() {
    :biased(_) => Ending { outcome: :caught, tally: look }
    :nothing_found(_) => Ending { outcome: :not_caught, tally: look }
    else => none
  }
}
