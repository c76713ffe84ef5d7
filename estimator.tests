import /tests/near { near }

test "a measurement as doubtful as the estimate moves it halfway" {
  var estimator = Estimator.new(1)
  _ = estimator.update([10.0], 6.0, 2.0, [true])
  expect near(estimator.strengths, [0.8], 1e-6)
  expect estimator.uncertainty(0).is_near(0.2 / (2.0).sqrt(), 1e-6)
}

test "two different mixes tell two actuators apart" {
  var estimator = Estimator.new(2)
  _ = estimator.update([1.0, 1.0], 1.6, 0.0, [true, true])
  expect near(estimator.strengths, [0.8, 0.8], 1e-5)
  _ = estimator.update([2.0, 1.0], 2.2, 0.0, [true, true])
  expect near(estimator.strengths, [0.6, 1.0], 1e-5)
}

test "an unused actuator keeps its estimate, even when it's correlated with a used one" {
  var estimator = Estimator.new(2)
  _ = estimator.update([1.0, 1.0], 1.6, 0.0, [true, true])
  (strength, uncertainty) = (estimator.strengths[1], estimator.uncertainty(1))

  estimator.forget([0.1, 0.0])
  _ = estimator.update([1.0, 0.0], 0.6, 0.0, [true, false])
  expect estimator.strengths[0].is_near(0.6, 1e-5)
  expect estimator.strengths[1] == strength and estimator.uncertainty(1) == uncertainty
}

test "a wild measurement barely moves an estimate" {
  var estimator = Estimator.new(1)
  _ = estimator.update([10.0], each(-1e30, -1e4, 1e4, 1e30), 0.1, [true])
  expect near(estimator.strengths, [1.0], 0.001)
}

test "forgetting leads back to the initial uncertainty, and no further" {
  var estimator = Estimator.new(1)
  _ = estimator.update([10.0], 10.0, 0.1, [true])
  for _ in 0..1000 { estimator.forget([0.1]) }
  expect estimator.uncertainty(0).is_near(0.2, 1e-9)
}
