// What the people at the page have chosen, and how their experiment is going.
import ./chart { Order }
import ./experiment { Experiment }
import ./trial { Trial }

pub var chart_order = Order.by_number

pub fn order_chart(order: Order) { @chart_order = order }

// These are copied from the running experiment, which changes too often for views to read.
pub var tested = Trial()
pub var runs = 0
pub var empty_runs = 0

pub fn follow(experiment: Experiment) {
  if @tested.tally.draws != experiment.trial.tally.draws { @tested = experiment.trial }
  (@runs, @empty_runs) = (experiment.runs, experiment.empty_runs)
}
