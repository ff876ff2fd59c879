// A study that has been started: its plan, whose turn it is, and the repeats that have finished.
import json { Json }
import ./ending { Ending }
import ./planning { Plan, Position }
import ./setup { Setup }

// Each machine's repeats are numbered from 1.
pub data Turn { machine: Position, repeat: Int }
pub Turn is Json

pub data Repeat { turn: Turn, ending: Ending }
pub Repeat is Json

pub type Study {
  pub readonly number: Int,
  pub readonly plan: Plan,
  pub readonly finished: List<Repeat>,
  is_stopped: Bool,
} where plan.machines.size > 0
  claim @finished.size <= @plan.machines.size * @plan.repeats
  // The machines take turns.
  claim every at, done in @finished {
    done.turn.machine == at % @plan.machines.size
      and done.turn.repeat == at / @plan.machines.size + 1
  }
  // allow(slow-guard): there are at most four machines and 80 repeats.
  claim every machine in 0..@plan.machines.size {
    @finished.count(done => done.turn.machine == machine)
      == @finished.size / @plan.machines.size + Int(machine < @finished.size % @plan.machines.size)
  }
  // The plan is fixed, and a study that has ended has ended for good.
  claim every method { identical(@plan, old @plan) and @number == old @number }
  claim every method {
    if old @turn() is none { @turn() is none and @finished == old @finished }
  }

pub Study is Json

// An empty plan can't be started.
pub fn Study.start(number: Int, plan: Plan) -> Study? {
  claim (result is none) == plan.machines.is_empty()
  claim if result is some(started) {
    identical(started.plan, plan) and started.turn() == Turn { machine: 0, repeat: 1 }
  }

  if plan.machines.is_empty() { return none }
  Study { number, plan, finished: [], is_stopped: false }
}

pub fn Study.planned(self) -> Int { @plan.machines.size * @plan.repeats }

pub fn Study.is_complete(self) -> Bool { @finished.size == @planned() }

// The repeat that's running. It's none once the study is complete or stopped.
pub fn Study.turn(self) -> Turn? {
  if @is_stopped or @is_complete() { return none }
  machines = @plan.machines.size
  Turn { machine: @finished.size % machines, repeat: @finished.size / machines + 1 }
}

pub fn Study.running_machine(self) -> Setup? { @plan.machines[(try @turn()).machine] }

// Ends the running repeat, which was made on the machine `ran`.
pub fn Study.record(edit self, ran: Setup, ended: Ending) {
  require @running_machine() == ran
  claim old @turn() is some(turn) and @finished == old @finished + [Repeat { turn, ending: ended }]
  claim @is_complete() or @turn() is not none

  turn = @turn() else panic("no repeat is running")
  @finished.push(Repeat { turn, ending: ended })
}

pub fn Study.stop(edit self) {
  claim @turn() is none and @finished == old @finished

  @is_stopped = true
}

pub fn Study.endings_of(self, machine: Position) -> List<Ending> {
  claim every ended: Ending {
    result.count_of(ended)
      == @finished.count(done => done.turn.machine == machine and done.ending == ended)
  }

  // A completed study has exactly the planned repeats of each machine.
  claim if @is_complete() and machine < @plan.machines.size { result.size == @plan.repeats }

  @finished.filter(done => done.turn.machine == machine).map(done => done.ending)
}
