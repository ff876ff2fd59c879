import ./experiment { Experiment }
import ./trial { Verdict }

fn verdict_on(lesson: Lesson) -> Verdict {
  var experiment = Experiment(lesson.setup(), 1)
  while experiment.trial.next_look() is not none { experiment.step() }
  experiment.trial.verdict()
}

test "the well mixed machine passes all ten looks" {
  set_time_limit(3m)
  expect verdict_on(:well_mixed) == :nothing_found(10_000)
}

test "the rushed machine is caught at once" { expect verdict_on(:rushed) == :biased(200) }

test "the other lessons take a while to catch" {
  set_time_limit(3m)
  lesson = each(Lesson.nearly_enough, Lesson.weighted, Lesson.baffled, Lesson.lopsided)
  expect verdict_on(lesson) is :biased(400..=5000)
}
