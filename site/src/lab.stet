// What the people at the page have chosen, and how their experiment is going.
import ./chart { Order }
import ./experiment { Experiment }
import ./hall { MachineId }
import ./lessons { Lesson }
import ./notebook { Entry }
import ./numbers { Number }
import ./setup { Setup }
import ./trial { Trial }
import ./wording

// ## The experiment

pub var chosen: Setup = Lesson.well_mixed.setup()

// The player starts a new experiment whenever this changes.
pub var edition = 0

// These are copied from the running experiment, which changes too often for views to read.
pub var tested = Trial()
pub var runs = 0
pub var empty_runs = 0
pub var caption = ""

// The notebook has the newest experiment first, which may be the one that's running.
var past_entries: List<Entry> = []
pub live entries = notebook.with_entry(@past_entries, @chosen, @tested)

// A different machine needs draws of its own, so any change starts the count again.
pub fn choose(setup: Setup) {
  if setup == @chosen { return }
  start_over()
  @chosen = setup
}

// While a part is being dragged, the machines wait. Any other change ends the wait, since it may
// have removed that part.
pub var is_adjusting = false

pub fn adjust(setup: Setup) {
  choose(setup)
  @is_adjusting = true
}

pub fn let_go() { @is_adjusting = false }

pub fn start_over() {
  let_go()
  @past_entries = @entries
  @edition += 1
  (@tested, @runs, @empty_runs) = (Trial(), 0, 0)
}

pub fn follow(experiment: Experiment) {
  if @tested.tally.draws != experiment.trial.tally.draws { @tested = experiment.trial }
  (@runs, @empty_runs) = (experiment.runs, experiment.empty_runs)
  @caption = wording.caption(experiment.hall, @watched)
}

// ## How it's watched, which can't affect the draws

pub table Speed | label: Str | factor: F64 {
  paused        | "Pause"    | 0.0
  slow          | "¼×"       | 0.25
  normal        | "1×"       | 1.0
  fast          | "3×"       | 3.0
  fastest       | "10×"      | 10.0
}

pub var speed = Speed.normal
pub var chart_order = Order.by_number

// The machine that's shown large, and a ball that's picked out in every machine.
pub var watched: MachineId = 0
pub var spotlit: Number? = none

pub fn set_speed(wanted: Speed) { @speed = wanted }

// Each seat has its own machine, except that the watched one has lent its seat to the first.
pub fn watch_seat(seat: MachineId) {
  if seat != 0 {
    @watched = if seat == @watched { 0 } else { seat }
  }
}

pub fn spotlight(number: Number?) { @spotlit = number }

pub fn order_chart(order: Order) { @chart_order = order }
