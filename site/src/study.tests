import ./ending { caught_at, too_few }

pub fn study_of(machines: [Setup], repeats: planning.RepeatCount, endings: [Ending]) -> Study {
  var plan = Plan()
  plan.repeats = repeats
  for setup in machines { _ = plan.add(setup) }
  var made = Study.start(1, plan) else panic("the plan is empty")
  for ended in endings {
    made.record(made.running_machine() else panic("it's over"), ended)
  }

  made
}

test "an empty plan can't be started" { expect Study.start(1, Plan()) is none }

test "the machines take turns until each has had its repeats, whatever their outcomes" {
  machines = List.filled_by(each(1..=4), at => Setup { mixing_tenths: at })
  endings = [too_few(0), caught_at(200), too_few(7), caught_at(400)]
  for repeats in planning.repeat_counts {
    var running = study_of(machines, repeats, [])
    for repeat in 1..=repeats {
      for machine, setup in machines {
        expect running.turn() == Turn { machine, repeat } and not running.is_complete()
        running.record(setup, endings[machine])
      }
    }

    expect running.is_complete() and running.turn() is none
    for machine in 0..machines.size {
      expect running.endings_of(machine) == List.filled(repeats, endings[machine])
    }
  }
}

test "a study reads back as it was saved, unless its outcomes or its turns have been altered" {
  made = study_of([Setup {}, Setup { mixing_tenths: 20 }], 5, [too_few(3), caught_at(400)])
  text = json.encode(made)
  expect json.try_decode<Study>(text) == made
  expect json.try_decode<Study>(text.replace("too_few_draws", "caught")) is none
  expect json.try_decode<Study>(text.replace(`"machine":1`, `"machine":3`)) is none
}
