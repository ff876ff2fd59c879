test "an extra weight only tells two machines apart if some ball carries it" {
  var plan = Plan()
  expect plan.add(Setup {}) and not plan.add(Setup { extra_percent: 55 })
  expect plan.add(Setup { heavy: [3] }) and plan.add(Setup { heavy: [3], extra_percent: 55 })
  expect plan.refusal(Setup { heavy: [3] }) == :already_in(1)
}
