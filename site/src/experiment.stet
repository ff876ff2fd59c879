// One experiment: a hall of machines whose draws fly to the chart and are put to the test. Its
// setup can't be changed, so draws from different machines are never tested together.
import ./ball { ticks_per_second }
import ./hall { Hall, MachineId }
import ./numbers { Number }
import ./rig { Rig }
import ./setup { Setup }
import ./trial { Trial }

pub const flight_ticks = ticks_per_second * 12 / 10

// A draw that's on its way to the chart. It's counted when it lands.
pub data Flight { machine: MachineId, number: Number, launch_tick: Int }

pub type Experiment {
  pub readonly hall: Hall,
  pub readonly flights: List<Flight> = [],
  pub readonly trial: Trial = Trial(),
  pub readonly runs: Size = 0,
  pub readonly empty_runs: Size = 0,
}
  // No run is lost, and no draw is made up.
  claim @runs == @trial.tally.draws + @flights.size + @empty_runs

pub fn Experiment.new(setup: Setup, seed: Int) -> Experiment {
  claim result.runs == 0 and result.trial.looks.is_empty()

  Experiment { hall: Hall(Rig(setup), seed) }
}

pub fn Experiment.step(edit self) {
  for outcome in @hall.step() {
    @runs += 1
    if outcome.winner is some(number) {
      @flights.push(Flight { machine: outcome.machine, number, launch_tick: @hall.tick })
    } else {
      @empty_runs += 1
    }
  }

  while @flights.first() is some(flight) and @hall.tick - flight.launch_tick >= flight_ticks {
    @trial.record(@flights.remove(0).number)
  }
}
