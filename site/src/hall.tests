import ./setup { Setup }

test "in each cycle every machine reports once, in turn, and from a new start" {
  set_time_limit(2m)
  var hall = Hall(Rig(Setup { mixing_tenths: 20 }), 1), outcomes = List<Outcome>()
  while outcomes.size < 2 * machine_count { outcomes.append(hall.step()) }

  expect outcomes.map(outcome => outcome.machine) == List.filled_by(482, k => k % machine_count)
  repeats = outcomes[machine_count..].count(later => later == outcomes[later.machine])
  expect repeats < machine_count / 5
}

test "reloading begins when a run ends, and leaves the machine racked" {
  var hall = Hall(Rig(Setup { mixing_tenths: 0 }), 1)
  for _ in 0..hall.rig.run_ticks() { _ = hall.step() }
  expect hall.reloading(0) == 0.0 and hall.machines[0].winner is not none

  for _ in 0..reloading_ticks / 2 { _ = hall.step() }
  expect hall.reloading(0) == 0.5

  for _ in 0..reloading_ticks / 2 { _ = hall.step() }
  expect hall.reloading(0) == 0.0 and hall.machines[0].winner is none and hall.machines[0].tick == 0
}

test "no two runs have the same start, in one round or the next" {
  var hall = Hall(Rig(Setup { mixing_tenths: 0 }), 1)
  first = hall.machines.map(machine => machine.balls[0].at.x)

  var second = List<F64>()
  while second.size < machine_count {
    was_running = hall.machines[second.size].tick > 0
    _ = hall.step()
    machine = hall.machines[second.size]
    if was_running and machine.tick == 0 { second.push(machine.balls[0].at.x) }
  }

  starts = first + second
  expect starts.all(start => starts.count(other => other == start) == 1)
}
