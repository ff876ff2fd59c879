// What the people at the page have chosen, and how their experiment is going.
import ./experiment { Experiment }
import ./lessons { Lesson }
import ./notebook { Entry }
import ./setup { Setup }
import ./trial { Trial }
import ./watching
import ./wording

pub var chosen: Setup = Lesson.well_mixed.setup()

// The player starts a new experiment whenever this changes.
pub var edition = 0

// These are copied from the running experiment, which changes too often for views to read.
pub var tested = Trial()
pub var runs = 0
pub var empty_runs = 0
pub var caption = ""

// The notebook has the newest experiment first, which may be the one that's running.
var past_entries: List<Entry> = []
pub live entries = notebook.with_entry(@past_entries, @chosen, @tested)

// A different machine needs draws of its own, so any change starts the count again.
pub fn choose(setup: Setup) {
  if setup == @chosen { return }
  start_over()
  @chosen = setup
}

// While a part is being dragged, the machines wait. Any other change ends the wait, since it may
// have removed that part.
pub var is_adjusting = false

pub fn adjust(setup: Setup) {
  choose(setup)
  @is_adjusting = true
}

pub fn let_go() { @is_adjusting = false }

pub fn start_over() {
  let_go()
  @past_entries = @entries
  @edition += 1
  (@tested, @runs, @empty_runs) = (Trial(), 0, 0)
}

pub fn follow(experiment: Experiment) {
  if @tested.tally.draws != experiment.trial.tally.draws { @tested = experiment.trial }
  (@runs, @empty_runs) = (experiment.runs, experiment.empty_runs)
  @caption = wording.caption(experiment.hall, watching.watched)
}
