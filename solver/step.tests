import /tests/near { near }

fn sum_is(goal: F64) -> Equation { Equation { coefficients: [1.0, 1.0], goal } }

test "of the points that meet the equations, the smallest is chosen" {
  step = best_step([[sum_is(4.0)]], [5.0, -1.0], [false, false])
  expect near(step.change, [-3.0, 3.0]) and step.pulls.is_empty()
}

test "equations in one tier split their disagreement" {
  step = best_step([[sum_is(2.0), sum_is(6.0)]], [0.0, 0.0], [false, false])
  expect near(step.change, [2.0, 2.0])
}

test "a higher tier wins a disagreement outright" {
  step = best_step([[sum_is(2.0)], [sum_is(6.0)]], [0.0, 0.0], [false, false])
  expect near(step.change, [1.0, 1.0])
}

test "a held variable is pulled by the highest tier that it could help" {
  first_is_zero = Equation { coefficients: [1.0, 0.0], goal: 0.0 }
  step = best_step([[first_is_zero], [sum_is(-3.0)]], [0.0, 0.0], [false, true])
  expect step.change == [0.0, 0.0]
  expect step.pulls == [Pull { variable: 1, tier: 1, force: -3.0 }]
}

test "once every tier is met, a held variable is pulled toward its share" {
  step = best_step([[sum_is(4.0)]], [0.0, 1.0], [false, true])
  expect step.change == [3.0, 0.0]
  expect step.pulls == [Pull { variable: 1, tier: 1, force: 2.0 }]
}
