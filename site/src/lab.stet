// What the people at the page have chosen, and how their experiment is going.
import json { Json }
import storage
import ./ending { Ending }
import ./experiment { Experiment }
import ./lessons { Lesson }
import ./notebook { Entry }
import ./planning { Plan, Position, RepeatCount }
import ./setup { Setup }
import ./study { Study }
import ./trial { Trial }
import ./watching
import ./wording

// What outlasts a reload. It's this tab's alone, so the next class at the computer starts afresh.
data Work { setup: Setup, entries: List<Entry>, plan: Plan = Plan(), study: Study? = none }
Work is Json

live saved =
  storage.slot("work", Work { setup: Lesson.well_mixed.setup(), entries: [] }, area: :session)

fn save() {
  @saved.set(Work { setup: @own, entries: @entries, plan: @plan, study: @latest_study })
}

// A study puts its machines on the stage in turn, and leaves the class's own as it was.
var own: Setup = @saved.value.setup
pub live chosen = @latest_study?.running_machine() else @own

// The player starts a new experiment whenever this changes.
pub var edition = 0

// These are copied from the running experiment, which changes too often for views to read.
pub var tested = Trial()
pub var runs = 0
pub var empty_runs = 0
pub var caption = ""

// The notebook has the newest experiment first, which may be the one that's running.
var past_entries: List<Entry> = @saved.value.entries
live mark = @latest_study.map(notebook.mark_of) else ""
pub live entries = notebook.with_entry(@past_entries, @chosen, @tested, @mark)

// A different machine needs draws of its own, so any change starts the count again.
pub fn choose(setup: Setup) {
  if @is_studying or setup == @own { return }
  start_over()
  @own = setup
  save()
}

// While a part is being dragged, the machines wait. Any other change ends the wait, since it may
// have removed that part.
pub var is_adjusting = false

pub fn adjust(setup: Setup) {
  choose(setup)
  @is_adjusting = not @is_studying
}

pub fn let_go() { @is_adjusting = false }

pub fn start_over() {
  if not @is_studying { begin_next(@entries) }
}

// Begins another experiment. `written` is the notebook as the last one leaves it.
fn begin_next(take written: List<Entry>) {
  let_go()
  @past_entries = written
  @edition += 1
  (@tested, @runs, @empty_runs) = (Trial(), 0, 0)
  save()
}

pub fn follow(experiment: Experiment) {
  if @is_studying and Ending.of(experiment) is some(ended) {
    return finish_repeat(experiment.hall.rig.setup, ended)
  }

  has_new_look = @tested.looks.size != experiment.trial.looks.size
  if @tested.tally.draws != experiment.trial.tally.draws { @tested = experiment.trial }
  if has_new_look { save() }
  (@runs, @empty_runs) = (experiment.runs, experiment.empty_runs)
  @caption = wording.caption(experiment.hall, watching.watched)
}

// ## Studies

// This is for the next study. One that has been started has its own copy.
pub var plan: Plan = @saved.value.plan

// Returns false if the plan refuses the machine.
pub fn add_to_plan() -> Bool {
  is_added = @plan.add(@chosen)
  save()
  is_added
}

pub fn remove_from_plan(position: Position) {
  @plan.remove(position)
  save()
}

pub fn plan_repeats(count: RepeatCount) {
  @plan.repeats = count
  save()
}

// The study that's running, or else the last one. A reload stops it.
pub var latest_study: Study? = @saved.value.study.map(stopped)
pub live is_studying = @latest_study?.turn() is not none

fn stopped(take running: Study) -> Study {
  running.stop()
  running
}

pub fn start_study() {
  if @is_studying { return }
  started = Study.start((@latest_study?.number else 0) + 1, @plan) else return
  written = @entries
  @latest_study = started
  begin_next(written)
}

pub fn stop_study() {
  if not @is_studying { return }
  written = @entries
  @latest_study = @latest_study.map(stopped)
  begin_next(written)
}

// The notebook and the study get the same ending, and are saved together.
fn finish_repeat(ran: Setup, ended: Ending) {
  written = notebook.with_repeat(@past_entries, ran, ended, @mark)
  if edit @latest_study is some(running) { running.record(ran, ended) }
  begin_next(written)
}
