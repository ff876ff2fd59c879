// The plan of a study: which machines to compare, and how many times to repeat each.
import json { Json }
import ./setup { Setup }

pub const max_machines = 4

// A machine's position in a plan, which the page shows as a letter.
pub type Position = Int where 0 <= it < max_machines

pub table letter(position: Position) -> Str {
  0    => "A"
  1    => "B"
  2    => "C"
  else => "D"
}

pub type RepeatCount = Int where it == 5 or it == 10 or it == 20
pub const repeat_counts: [RepeatCount; _] = [5, 10, 20]

pub type Refusal = already_in(Position) | full

pub type Plan { pub readonly machines: List<Setup>, pub repeats: RepeatCount }
  where machines.size <= max_machines
  claim every later in 0..@machines.size {
    every earlier in 0..later { not are_same(@machines[earlier], @machines[later]) }
  }

pub Plan is Json

// The extra weight makes no difference to a machine that has no heavy balls.
fn are_same(a: Setup, b: Setup) -> Bool {
  a == b or (a.heavy.is_empty() and a == Setup { ..b, extra_percent: a.extra_percent })
}

pub fn Plan.new() -> Plan { Plan { machines: [], repeats: 5 } }

// Why a machine can't be added, if it can't.
pub fn Plan.refusal(self, setup: Setup) -> Refusal? {
  claim if result is some(:already_in(position)) { are_same(@machines[position], setup) }
  claim (result is none)
    == (@machines.size < 4 and every machine in @machines { not are_same(machine, setup) })

  if @machines.find_where(machine => are_same(machine, setup)) is some(position) {
    return :already_in(position)
  }

  if @machines.size == max_machines { :full } else { none }
}

// Returns false if the machine is refused.
pub fn Plan.add(edit self, setup: Setup) -> Bool {
  claim result == (old @refusal(setup) is none) and @repeats == old @repeats
  claim if result {
    identical(@machines, old @machines + [setup])
  } else {
    identical(self, old self)
  }

  if @refusal(setup) is not none { return false }
  @machines.push(setup)
  true
}

// The later machines move up, and so change their letters.
pub fn Plan.remove(edit self, position: Position) {
  require position < @machines.size
  claim identical(@machines, old @machines[..position] + old @machines[position + 1..])

  _ = @machines.remove(position)
}
