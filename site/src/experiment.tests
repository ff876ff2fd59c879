import vectors { vec2 }
import ./chamber { Baffle }
import ./loading { Loading }

// An experiment that has had some empty runs and then these winners, which are all still flying.
pub fn scripted(empty_runs: Int, winners: [Number]) -> Experiment {
  var experiment = Experiment(Setup {}, 1)
  experiment.report(List.filled(empty_runs, Outcome { machine: 0, winner: none }))
  experiment.report(winners.map(winner => Outcome { machine: 0, winner }))
  experiment
}

// A scripted experiment's winners land long before its machines report any of their own.
pub fn landed(take experiment: Experiment) -> Experiment {
  while not experiment.flights.is_empty() { experiment.step() }
  experiment
}

fn after_runs(setup: Setup, runs: Int) -> Experiment {
  var experiment = Experiment(setup, 1)
  while experiment.runs - experiment.flights.size < runs { experiment.step() }
  experiment
}

test "a second of mixing is caught at the first look" {
  expect after_runs(Setup { mixing_tenths: 10 }, 250).trial.verdict() == :biased(200)
}

test "six seconds of mixing passes its first looks, and nearly every run draws a ball" {
  set_time_limit(2m)
  experiment = after_runs(Setup {}, 2100)
  expect experiment.trial.verdict() == :nothing_yet(2000)
  expect experiment.empty_runs < 21
}

test "heavy balls are drawn less, and that's caught" {
  set_time_limit(2m)
  trial = after_runs(Setup { heavy: [3, 8, 14], extra_percent: 100 }, 750).trial
  expect trial.verdict() is :biased(_)
  expect [3, 8, 14].all(number => trial.tally.wins(number) < trial.tally.draws / 40)
}

test "with the tube blocked, runs end but there are always too few draws" {
  lid = Baffle { from: vec2(-0.45, -0.85), to: vec2(0.45, -0.85) }
  experiment = after_runs(Setup { mixing_tenths: 5, baffles: [lid] }, 300)
  expect experiment.empty_runs == 300
  expect experiment.trial.verdict() == :too_few_draws
}

test "what's counted is what the machines drew" {
  loading = each(Loading.in_order(), Loading.in_order().shuffled(3))
  var experiment = after_runs(Setup { loading, mixing_tenths: 20 }, 0), winners = List<Number>()
  while experiment.runs < 100 {
    experiment.step()
    if experiment.runs > winners.size {
      winners.push(experiment.hall.machines[winners.size].winner else panic("no draw"))
    }
  }

  while experiment.trial.tally.draws < 100 { experiment.step() }
  for number in 1..=numbers.ball_count {
    expect experiment.trial.tally.wins(number) == winners.count(winner => winner == number)
  }
}

test "the ball that's counted is the one in the tube, and not the place where it began" {
  // With no mixing, the ball in the middle of the top row nearly always wins. Here that's ball 3.
  var experiment = Experiment(Setup { loading: Loading.in_order().reversed(), mixing_tenths: 0 }, 1)
  while experiment.trial.tally.draws == 0 { experiment.step() }
  expect experiment.trial.tally.wins(3) == 1

  last = experiment.flights.last() else panic("no draw is in flight")
  in_tube = experiment.hall.machines[last.machine].balls.filter(ball => ball.at.y < -1.1)
  expect in_tube.map(ball => ball.number) == [last.number]
}

fn first_tally(seed: Int) -> Tally {
  var experiment = Experiment(Setup { mixing_tenths: 20 }, seed)
  while experiment.trial.tally.draws < 100 { experiment.step() }
  experiment.trial.tally
}

test "the seed decides the draws" {
  expect first_tally(1) == first_tally(1)
  expect first_tally(1) != first_tally(2)
}
