// What the page says of a study.
import ./planning { letter }
import ./study { Study }

pub fn progress(shown: Study) -> Text {
  if shown.turn() is some(turn) {
    "Running {letter(turn.machine)}, repeat {turn.repeat} of {shown.plan.repeats}"
  } else if shown.is_complete() {
    "Completed all {shown.planned()} repeats"
  } else {
    "Stopped after {shown.finished.size} of {shown.planned()} repeats"
  }
}
