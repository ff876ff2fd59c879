// The hall of machines, which are all copies of one rig and make one run after another.
import random
import ./ball { ticks_per_second }
import ./machine { Machine }
import ./numbers { Number }
import ./rig { Rig }

// One is shown large, and the others stand round it.
pub const machine_count = 241
pub type MachineId = Int where 0 <= it < machine_count

// Each machine starts this long after the one before, so that the runs ripple through the hall.
const stagger_ticks = 2

pub const reloading_ticks = ticks_per_second

// How a run ended. There's no winner if no ball found the tube in time.
pub data Outcome { machine: MachineId, winner: Number? }

pub type Hall {
  pub readonly rig: Rig,
  pub readonly machines: List<Machine>,
  pub readonly tick: Size,
  rng: random.Rng,
} where machines.size == machine_count
  claim every machine in @machines { machine.is_intact(@rig) }
  // Each machine has got as far with its run as the timetable says.
  claim every id, machine in @machines {
    machine.tick == min(ticks_into_cycle(@rig, @tick, id), @rig.run_ticks())
  }
  claim every method { identical(@rig, old @rig) }

spec fn ticks_into_cycle(rig: Rig, tick: Int, id: Int) -> Int {
  max(tick - id * stagger_ticks, 0) % (rig.run_ticks() + reloading_ticks)
}

// Whether the run that's now in a machine has reported.
spec fn Hall.has_reported(self, id: Int) -> Bool {
  ticks_into_cycle(@rig, @tick, id) > @rig.run_ticks()
}

// The runs that the next step will report.
pub spec fn Hall.due_outcomes(self) -> List<Outcome> { @due_outcomes_among(machine_count) }

spec fn Hall.due_outcomes_among(self, count: Int) -> List<Outcome> {
  if not (0 < count <= machine_count) { return [] }
  id = count - 1
  if ticks_into_cycle(@rig, @tick, id) != @rig.run_ticks() { return @due_outcomes_among(id) }
  @due_outcomes_among(id) + [Outcome { machine: id, winner: @machines[id].winner }]
}

pub fn Hall.new(rig: Rig, seed: Int) -> Hall {
  claim identical(result.rig, rig) and result.tick == 0

  var rng = random.new(seed), machines = List<Machine>()
  for _ in 0..machine_count { machines.push(Machine(rig, edit rng)) }
  Hall { rig, machines, tick: 0, rng }
}

// How many ticks a machine is into its cycle of running and reloading. It's none before its start.
fn tick_in_cycle(rig: Rig, tick: Size, id: MachineId) -> Int? {
  elapsed = tick - id * stagger_ticks
  if elapsed < 0 { none } else { elapsed % (rig.run_ticks() + reloading_ticks) }
}

// This goes from 0 to 1 while a machine's balls are put back in the rack, and is otherwise 0.
pub fn Hall.reloading(self, id: MachineId) -> F64 {
  tick = tick_in_cycle(@rig, @tick, id) else 0
  F64(max(tick - @rig.run_ticks(), 0)) / F64(reloading_ticks)
}

// Returns the runs that have just ended. A run reports when its time is up, and not as soon as it
// has a winner. Otherwise the first draws to be counted would favor balls that get out quickly.
pub fn Hall.step(edit self) -> List<Outcome> {
  claim every outcome in result { outcome.winner == @machines[outcome.machine].winner }
  claim result == old @due_outcomes()
  claim @tick == old @tick + 1

  // A run reports once, when it's over, and its machine isn't reloaded until it has.
  claim every id: MachineId {
    result.count(outcome => outcome.machine == id)
      == Int(@has_reported(id) and not old @has_reported(id))
  }

  claim every outcome in result { @machines[outcome.machine].tick == @rig.run_ticks() }
  claim every id: MachineId {
    is_reloaded = @machines[id].tick < old @machines[id].tick
    is_reloaded == (old @has_reported(id) and not @has_reported(id))
  }

  var outcomes = List<Outcome>()
  run_ticks = @rig.run_ticks()

  // A machine that has started moves on by one tick, and wraps round at the end of its cycle.
  prove every id: MachineId {
    (now, next) = (ticks_into_cycle(@rig, @tick, id), ticks_into_cycle(@rig, @tick + 1, id))
    last = run_ticks + reloading_ticks - 1
    0 <= now <= last and next == if @tick < id * stagger_ticks or now == last { 0 } else { now + 1 }
  }

  for id in 0..machine_count {
    invariant every machine in @machines { machine.is_intact(@rig) }
    invariant every later in id..machine_count { identical(@machines[later], old @machines[later]) }
    invariant every done in 0..id {
      @machines[done].tick == min(ticks_into_cycle(@rig, @tick + 1, done), run_ticks)
    }

    invariant every outcome in outcomes {
      outcome.machine < id
        and outcome.winner == @machines[outcome.machine].winner
        and ticks_into_cycle(@rig, @tick, outcome.machine) == run_ticks
    }

    invariant outcomes == old @due_outcomes_among(id)
    invariant every other: MachineId {
      outcomes.count(outcome => outcome.machine == other)
        == Int(other < id and ticks_into_cycle(@rig, @tick, other) == run_ticks)
    }

    tick = tick_in_cycle(@rig, @tick, id) else continue
    if tick < run_ticks {
      @machines[id].step(@rig)
    } else if tick == run_ticks {
      outcomes.push(Outcome { machine: id, winner: @machines[id].winner })
    } else if tick == run_ticks + reloading_ticks - 1 {
      @machines[id] = Machine(@rig, edit @rng)
    }
  }

  @tick += 1
  outcomes
}
