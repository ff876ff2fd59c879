// What the people at the page have chosen, and how their experiment is going.
import json { Json }
import storage
import ./experiment { Experiment }
import ./lessons { Lesson }
import ./notebook { Entry }
import ./planning { Plan, Position, RepeatCount }
import ./setup { Setup }
import ./trial { Trial }
import ./watching
import ./wording

// What outlasts a reload. It's this tab's alone, so the next class at the computer starts afresh.
data Work { setup: Setup, entries: List<Entry>, plan: Plan = Plan() }
Work is Json

live saved =
  storage.slot("work", Work { setup: Lesson.well_mixed.setup(), entries: [] }, area: :session)

fn save() { @saved.set(Work { setup: @chosen, entries: @entries, plan: @plan }) }

pub var chosen: Setup = @saved.value.setup

// The player starts a new experiment whenever this changes.
pub var edition = 0

// These are copied from the running experiment, which changes too often for views to read.
pub var tested = Trial()
pub var runs = 0
pub var empty_runs = 0
pub var caption = ""

// The notebook has the newest experiment first, which may be the one that's running.
var past_entries: List<Entry> = @saved.value.entries
pub live entries = notebook.with_entry(@past_entries, @chosen, @tested)

// A different machine needs draws of its own, so any change starts the count again.
pub fn choose(setup: Setup) {
  if setup == @chosen { return }
  start_over()
  @chosen = setup
  save()
}

// While a part is being dragged, the machines wait. Any other change ends the wait, since it may
// have removed that part.
pub var is_adjusting = false

pub fn adjust(setup: Setup) {
  choose(setup)
  @is_adjusting = true
}

pub fn let_go() { @is_adjusting = false }

pub fn start_over() {
  let_go()
  @past_entries = @entries
  @edition += 1
  (@tested, @runs, @empty_runs) = (Trial(), 0, 0)
  save()
}

pub fn follow(experiment: Experiment) {
  has_new_look = @tested.looks.size != experiment.trial.looks.size
  if @tested.tally.draws != experiment.trial.tally.draws { @tested = experiment.trial }
  if has_new_look { save() }
  (@runs, @empty_runs) = (experiment.runs, experiment.empty_runs)
  @caption = wording.caption(experiment.hall, watching.watched)
}

// ## Studies

// This is for the next study.
pub var plan: Plan = @saved.value.plan

// Returns false if the plan refuses the machine.
pub fn add_to_plan() -> Bool {
  is_added = @plan.add(@chosen)
  save()
  is_added
}

pub fn remove_from_plan(position: Position) {
  @plan.remove(position)
  save()
}

pub fn plan_repeats(count: RepeatCount) {
  @plan.repeats = count
  save()
}
