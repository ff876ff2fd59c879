// The test for bias, which is fixed before the first draw. Testing after every draw would accuse a
// fair machine sooner or later, so the tally is only looked at ten times. Each look has one chance
// in 200 of a false alarm, which makes at most one in 20 for them all.
import ./numbers { Number, ball_count }
import ./tally { Tally }

// The numbers of draws at which the tally is looked at.
pub const plan: [Int; _] = [200, 400, 700, 1000, 1500, 2000, 3000, 5000, 7000, 10_000]

pub proof fn the_plan_is_as_announced() {
  claim plan[..] == [200, 400, 700, 1000, 1500, 2000, 3000, 5000, 7000, 10_000]
}

// A case that holds a number was reached at the look after that many draws.
pub type Verdict = too_few_draws | nothing_yet(Int) | biased(Int) | nothing_found(Int)

// `looks` has the tally as it stood at each look so far.
pub type Trial { pub readonly tally: Tally, pub readonly looks: List<Tally> }
  // Looks are only taken when the plan says, and none follows one that failed.
  claim @looks.size <= plan.size
  claim every at, look in @looks { look.draws == plan[at] and look.draws <= @tally.draws }
  claim every at in 0..@looks.size - 1 { not @looks[at].is_too_uneven() }
  // No look that's due is skipped.
  claim has_failed(@looks) or @looks.size == plan.size or @tally.draws < plan[@looks.size]

fn has_failed(looks: [Tally]) -> Bool { looks.last() is some(look) and look.is_too_uneven() }

pub spec fn Trial.has_failed_look(self) -> Bool {
  any look in @looks { look.is_too_uneven() }
}

pub fn Trial.new() -> Trial {
  claim result.tally.draws == 0 and result.looks.is_empty()

  Trial { tally: Tally(), looks: [] }
}

// How many draws the next look needs. It's none once the test is over.
pub fn Trial.next_look(self) -> Int? {
  if has_failed(@looks) { none } else { plan.get(@looks.size) }
}

// Draws are still counted when the test is over, but can't change its verdict.
pub fn Trial.record(edit self, number: Number) {
  claim @tally.draws == old @tally.draws + 1
  claim every other: Number {
    @tally.wins(other) == old @tally.wins(other) + Int(other == number)
  }

  claim @looks == old @looks or @looks == old @looks + [@tally]
  claim if old @verdict() is :biased(_) | :nothing_found(_) { @verdict() == old @verdict() }

  due = @next_look()
  @tally.add(number)
  if due == @tally.draws { @looks.push(@tally) }
}

pub fn Trial.verdict(self) -> Verdict {
  claim (result is :too_few_draws) == (@tally.draws < 200)
  claim (result is :biased(_)) == any look in @looks { look.is_too_uneven() }
  claim if result is :biased(draws) {
    plan.has(draws) and any look in @looks { look.draws == draws and look.is_too_uneven() }
  }

  // A machine is never cleared before all of the planned draws are in, and ten passes do clear it.
  claim if result is :nothing_found(_) { @tally.draws >= 10_000 }
  claim (result is :nothing_found(_)) == (@looks.size == 10 and not @has_failed_look())
  claim if @tally.draws >= 10_000 { result is :biased(_) | :nothing_found(_) }

  look = @looks.last() else return :too_few_draws
  if look.is_too_uneven() {
    :biased(look.draws)
  } else if @looks.size == plan.size {
    :nothing_found(look.draws)
  } else {
    :nothing_yet(look.draws)
  }
}

// How many times its fair share one ball has to win for a look after this many draws to catch it
// about four times in five. A smaller edge can easily hide.
pub fn smallest_visible_edge(draws: Int) -> F64 {
  // This is the noncentrality at which chi-square passes the limit that often.
  noncentrality = 30.0
  1.0 + (noncentrality * F64(ball_count - 1) / F64(draws)).sqrt()
}
