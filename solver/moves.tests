import /tests/near { near }

fn sum_is(goal: F64) -> Equation { Equation { coefficients: [1.0, 1.0], goal } }

test "of the points that meet the equations, the smallest is chosen" {
  best = best_move([[sum_is(4.0)]], [5.0, -1.0], [false, false])
  expect near(best.change, [-3.0, 3.0]) and best.pulls.is_empty()
}

test "equations in one tier split their disagreement" {
  best = best_move([[sum_is(2.0), sum_is(6.0)]], [0.0, 0.0], [false, false])
  expect near(best.change, [2.0, 2.0])
}

test "a higher tier wins a disagreement outright" {
  best = best_move([[sum_is(2.0)], [sum_is(6.0)]], [0.0, 0.0], [false, false])
  expect near(best.change, [1.0, 1.0])
}

test "a pinned variable is pulled by the highest tier that it could help" {
  first_is_zero = Equation { coefficients: [1.0, 0.0], goal: 0.0 }
  best = best_move([[first_is_zero], [sum_is(-3.0)]], [0.0, 0.0], [false, true])
  expect best.change == [0.0, 0.0]
  expect best.pulls == [Pull { variable: 1, tier: 1, force: -3.0 }]
}

test "once every tier is met, a pinned variable is pulled toward its share" {
  best = best_move([[sum_is(4.0)]], [0.0, 1.0], [false, true])
  expect best.change == [3.0, 0.0]
  expect best.pulls == [Pull { variable: 1, tier: 1, force: 2.0 }]
}
