import random

fn record_evenly(edit trial: Trial, draws: Int) {
  for _ in 0..draws { trial.record(trial.tally.draws % ball_count + 1) }
}

// Draws at random, with ball 1 winning `edge` times its fair share.
fn random_trial(edit rng: random.Rng, draws: Int, edge: F64) -> Trial {
  var trial = Trial()
  for _ in 0..draws {
    trial.record(if rng.chance(edge / F64(ball_count)) { 1 } else { rng.between(2, ball_count) })
  }

  trial
}

test "199 draws are too few, even if one ball wins them all" {
  var trial = Trial()
  for _ in 0..199 { trial.record(7) }
  expect trial.verdict() == :too_few_draws

  trial.record(7)
  expect trial.verdict() == :biased(200)
  expect trial.next_look() is none
}

test "a streak between looks isn't reported until the next look" {
  var trial = Trial()
  record_evenly(edit trial, 200)
  for _ in 0..199 { trial.record(3) }
  expect trial.tally.is_too_uneven()
  expect trial.verdict() == :nothing_yet(200)
  expect trial.next_look() == 400

  trial.record(3)
  expect trial.verdict() == :biased(400)
}

test "even draws pass all ten looks, and then the test is over" {
  var trial = Trial()
  record_evenly(edit trial, 9999)
  expect trial.verdict() == :nothing_yet(7000)

  record_evenly(edit trial, 1)
  for _ in 0..10_000 { trial.record(3) }
  expect trial.verdict() == :nothing_found(10_000)
  expect trial.tally.draws == 20_000
}

test "fair draws are accused in fewer than one trial in 20" {
  var rng = random.new(1), accused = 0
  for _ in 0..1000 {
    if random_trial(edit rng, 10_000, 1.0).verdict() is :biased(_) { accused += 1 }
  }

  expect 15 < accused < 50
}

test "the smallest visible edge is caught about four times in five" {
  var rng = random.new(2), caught = 0
  draws = each(200, 1000, 10_000)
  for _ in 0..300 {
    trial = random_trial(edit rng, draws, smallest_visible_edge(draws))
    if trial.tally.is_too_uneven() { caught += 1 }
  }

  expect 210 <= caught <= 260
}
