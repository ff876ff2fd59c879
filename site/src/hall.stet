// The hall of machines, which are all copies of one rig and make one run after another.
import random
import ./ball { ticks_per_second }
import ./machine { Machine }
import ./numbers { Number }
import ./rig { Rig }

// One is shown large, and the others stand round it.
pub const machine_count = 241
pub type MachineId = Int where 0 <= it < machine_count

// Each machine starts this long after the one before, so that the runs ripple through the hall.
const stagger_ticks = 2

pub const reloading_ticks = ticks_per_second

// How a run ended. There's no winner if no ball found the tube in time.
pub data Outcome { machine: MachineId, winner: Number? }

pub type Hall {
  pub readonly rig: Rig,
  pub readonly machines: List<Machine>,
  pub readonly tick: Size,
  rng: random.Rng,
} where machines.size == machine_count

pub fn Hall.new(rig: Rig, seed: Int) -> Hall {
  var rng = random.new(seed), machines = List<Machine>()
  for _ in 0..machine_count { machines.push(Machine(rig, edit rng)) }
  Hall { rig, machines, tick: 0, rng }
}

// How many ticks a machine is into its cycle of running and reloading. It's none before its start.
fn Hall.tick_in_cycle(self, id: MachineId) -> Int? {
  elapsed = @tick - id * stagger_ticks
  if elapsed < 0 { none } else { elapsed % (@rig.run_ticks() + reloading_ticks) }
}

// This goes from 0 to 1 while a machine's balls are put back in the rack, and is otherwise 0.
pub fn Hall.reloading(self, id: MachineId) -> F64 {
  tick = @tick_in_cycle(id) else 0
  F64(max(tick - @rig.run_ticks(), 0)) / F64(reloading_ticks)
}

// Returns the runs that have just ended. A run reports when its time is up, and not as soon as it
// has a winner. Otherwise the first draws to be counted would favor balls that get out quickly.
pub fn Hall.step(edit self) -> List<Outcome> {
  claim every outcome in result { outcome.winner == @machines[outcome.machine].winner }

  var outcomes = List<Outcome>()
  run_ticks = @rig.run_ticks()
  for id in 0..machine_count {
    tick = @tick_in_cycle(id) else continue
    if tick < run_ticks {
      @machines[id].step(@rig)
    } else if tick == run_ticks {
      outcomes.push(Outcome { machine: id, winner: @machines[id].winner })
    } else if tick == run_ticks + reloading_ticks - 1 {
      @machines[id] = Machine(@rig, edit @rng)
    }
  }

  @tick += 1
  outcomes
}
