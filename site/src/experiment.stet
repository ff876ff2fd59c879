// One experiment: a hall of machines whose draws fly to the chart and are put to the test. Its
// setup can't be changed, so draws from different machines are never tested together.
import ./ball { ticks_per_second }
import ./ending { Ending }
import ./hall { Hall, MachineId, Outcome }
import ./numbers { Number }
import ./rig { Rig }
import ./setup { Setup }
import ./tally { Tally }
import ./trial { Trial }

pub const flight_ticks = ticks_per_second * 12 / 10

// A study gives up on a machine that can't fill the first look in this many runs.
pub const early_runs = 1000

// A draw that's on its way to the chart. It's counted when it lands.
pub data Flight { machine: MachineId, number: Number, launch_tick: Int }

// `early_wins` has the winners of the early runs, from the moment that each is reported.
pub type Experiment {
  pub readonly hall: Hall,
  pub readonly flights: List<Flight> = [],
  pub readonly trial: Trial = Trial(),
  pub readonly runs: Size = 0,
  pub readonly empty_runs: Size = 0,
  pub readonly early_wins: Tally = Tally(),
}
  // No run is lost, and no draw is made up.
  claim @runs == @trial.tally.draws + @flights.size + @empty_runs
  claim if @runs <= early_runs { @early_wins.draws == @runs - @empty_runs }
  claim every method { identical(@hall.rig, old @hall.rig) }

pub fn Experiment.new(setup: Setup, seed: Int) -> Experiment {
  claim result.runs == 0 and result.trial.looks.is_empty()
  claim identical(result.hall.rig.setup, setup)

  Experiment { hall: Hall(Rig(setup), seed) }
}

spec fn numbers_of(flights: [Flight]) -> List<Number> { flights.map(flight => flight.number) }

spec fn winners_of(outcomes: [Outcome]) -> List<Number> {
  outcomes.flat_map(outcome => if outcome.winner is some(number) { [number] } else { [] })
}

// The tally has gained the first of the numbers that were waiting, and the rest are still in
// flight.
spec fn has_landed_in_order(
  waiting: [Number],
  before: Tally,
  after: Tally,
  flights: [Flight],
) -> Bool {
  landed = after.draws - before.draws
  0 <= landed <= waiting.size
    and numbers_of(flights) == waiting[landed..]
    and every number: Number {
      after.wins(number) == before.wins(number) + waiting[..landed].count_of(number)
    }
}

spec fn early_winners(earlier_runs: Int, outcomes: [Outcome]) -> List<Number> {
  winners_of(outcomes[..min(max(1000 - earlier_runs, 0), outcomes.size)])
}

spec fn has_gained(before: Tally, after: Tally, winners: [Number]) -> Bool {
  after.draws == before.draws + winners.size
    and (if winners.is_empty() { identical(after, before) })
    and every number: Number {
      after.wins(number) == before.wins(number) + winners.count_of(number)
    }
}

pub fn Experiment.step(edit self) {
  // The winners that are reported join the draws in flight, and are counted in that order, each
  // under the number that's painted on it.
  spec reported = old @hall.due_outcomes()
  spec waiting = numbers_of(old @flights) + winners_of(reported)
  claim @runs == old @runs + reported.size
  claim has_landed_in_order(waiting, old @trial.tally, @trial.tally, @flights)

  // The early wins gain the winners of those runs that are among the first 1,000, and no others.
  claim has_gained(old @early_wins, @early_wins, early_winners(old @runs, reported))

  // A frame may run many ticks past a repeat's end, depending on the speed. They change nothing.
  claim if old Ending.of(self) is some(ended) { Ending.of(self) == ended }

  // No draw is left in the air.
  claim if @flights.first() is some(next) { @hall.tick - next.launch_tick < flight_ticks }

  outcomes = @hall.step()
  @report(outcomes)
  while @flights.first() is some(flight) and @hall.tick - flight.launch_tick >= flight_ticks {
    invariant has_landed_in_order(waiting, old @trial.tally, @trial.tally, @flights)

    @trial.record(@flights.remove(0).number)
  }
}

fn Experiment.report(edit self, outcomes: [Outcome]) {
  for at, outcome in outcomes {
    invariant numbers_of(@flights) == numbers_of(old @flights) + winners_of(outcomes[..at])
    invariant @runs == old @runs + at
    invariant has_gained(old @early_wins, @early_wins, early_winners(old @runs, outcomes[..at]))

    @runs += 1
    if outcome.winner is some(number) {
      @flights.push(Flight { machine: outcome.machine, number, launch_tick: @hall.tick })
      if @runs <= early_runs { @early_wins.add(number) }
    } else {
      @empty_runs += 1
    }
  }
}
