import ./lessons { Lesson }

test "an entry says how the machine was built" {
  setup = Lesson.lopsided.setup()
  expect build(setup) == "blower moved, tube moved, 1 baffle"
  expect build(Setup { loading: setup.loading.reversed() }) == "reordered"
}
