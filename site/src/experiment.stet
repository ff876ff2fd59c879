// One experiment: a hall of machines whose draws fly to the chart and are put to the test. Its
// setup can't be changed, so draws from different machines are never tested together.
import ./ball { ticks_per_second }
import ./hall { Hall, MachineId, Outcome }
import ./numbers { Number }
import ./rig { Rig }
import ./setup { Setup }
import ./tally { Tally }
import ./trial { Trial }

pub const flight_ticks = ticks_per_second * 12 / 10

// A draw that's on its way to the chart. It's counted when it lands.
pub data Flight { machine: MachineId, number: Number, launch_tick: Int }

pub type Experiment {
  pub readonly hall: Hall,
  pub readonly flights: List<Flight> = [],
  pub readonly trial: Trial = Trial(),
  pub readonly runs: Size = 0,
  pub readonly empty_runs: Size = 0,
}
  // No run is lost, and no draw is made up.
  claim @runs == @trial.tally.draws + @flights.size + @empty_runs
  claim every method { identical(@hall.rig, old @hall.rig) }

pub fn Experiment.new(setup: Setup, seed: Int) -> Experiment {
  claim result.runs == 0 and result.trial.looks.is_empty()
  claim identical(result.hall.rig.setup, setup)

  Experiment { hall: Hall(Rig(setup), seed) }
}

spec fn numbers_of(flights: [Flight]) -> List<Number> { flights.map(flight => flight.number) }

spec fn winners_of(outcomes: [Outcome]) -> List<Number> {
  outcomes.flat_map(outcome => if outcome.winner is some(number) { [number] } else { [] })
}

// The tally has gained the first of the numbers that were waiting, and the rest are still in
// flight.
spec fn has_landed_in_order(
  waiting: [Number],
  before: Tally,
  after: Tally,
  flights: [Flight],
) -> Bool {
  landed = after.draws - before.draws
  0 <= landed <= waiting.size
    and numbers_of(flights) == waiting[landed..]
    and every number: Number {
      after.wins(number) == before.wins(number) + waiting[..landed].count_of(number)
    }
}

pub fn Experiment.step(edit self) {
  // The winners that are reported join the draws in flight, and are counted in that order, each
  // under the number that's painted on it.
  spec reported = old @hall.due_outcomes()
  spec waiting = numbers_of(old @flights) + winners_of(reported)
  claim @runs == old @runs + reported.size
  claim has_landed_in_order(waiting, old @trial.tally, @trial.tally, @flights)

  // No draw is left in the air.
  claim if @flights.first() is some(next) { @hall.tick - next.launch_tick < flight_ticks }

  outcomes = @hall.step()
  for at, outcome in outcomes {
    invariant numbers_of(@flights) == numbers_of(old @flights) + winners_of(outcomes[..at])

    @runs += 1
    if outcome.winner is some(number) {
      @flights.push(Flight { machine: outcome.machine, number, launch_tick: @hall.tick })
    } else {
      @empty_runs += 1
    }
  }

  while @flights.first() is some(flight) and @hall.tick - flight.launch_tick >= flight_ticks {
    invariant has_landed_in_order(waiting, old @trial.tally, @trial.tally, @flights)

    @trial.record(@flights.remove(0).number)
  }
}
