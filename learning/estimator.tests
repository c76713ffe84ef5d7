import random
import /tests/near { near }
import /tests/rigs { wild }

test "a measurement as doubtful as the estimate moves it halfway" {
  var estimator = Estimator.new(1)
  _ = estimator.update([10.0], 6.0, 2.0, [true])
  expect near(estimator.strengths, [0.8], 1e-6)
  expect estimator.uncertainty(0).is_near(0.2 / (2.0).sqrt(), 1e-6)
}

test "two different mixes tell two actuators apart" {
  var estimator = Estimator.new(2)
  _ = estimator.update([1.0, 1.0], 1.6, 0.0, [true, true])
  expect near(estimator.strengths, [0.8, 0.8], 1e-5)
  _ = estimator.update([2.0, 1.0], 2.2, 0.0, [true, true])
  expect near(estimator.strengths, [0.6, 1.0], 1e-5)
}

test "an unused actuator keeps its estimate, even when it's correlated with a used one" {
  var estimator = Estimator.new(2)
  _ = estimator.update([1.0, 1.0], 1.6, 0.0, [true, true])
  (strength, uncertainty) = (estimator.strengths[1], estimator.uncertainty(1))

  estimator.forget([0.1, 0.0])
  _ = estimator.update([1.0, 0.0], 0.6, 0.0, [true, false])
  expect estimator.strengths[0].is_near(0.6, 1e-5)
  expect estimator.strengths[1] == strength and estimator.uncertainty(1) == uncertainty
}

test "a wild measurement barely moves an estimate" {
  var estimator = Estimator.new(1)
  _ = estimator.update([10.0], each(-1e30, -1e4, 1e4, 1e30), 0.1, [true])
  expect near(estimator.strengths, [1.0], 0.001)
}

test "forgetting leads back to the initial uncertainty, and no further" {
  var estimator = Estimator.new(1)
  _ = estimator.update([10.0], 10.0, 0.1, [true])
  for _ in 0..1000 { estimator.forget([0.1]) }
  expect estimator.uncertainty(0).is_near(0.2, 1e-9)
}

// `update` passes over a NaN and `lean` over a wild uncertainty, so neither would show elsewhere.
test "every uncertainty stays from 0 to 0.2, whatever the size of the numbers" (seed: u32) {
  var rng = random.new(seed)
  for decades in [0.0, 2.0, 30.0, 160.0] {
    count = 1 + rng.below(6)
    var estimator = Estimator.new(count)
    for _ in 0..100 {
      if rng.chance(0.1) { estimator.forget(List.filled_by(count, _ => rng.float())) }
      contributions = List.filled_by(count, _ => wild(edit rng, decades) * wild(edit rng, decades))
      measured = if rng.chance(0.2) { wild(edit rng, decades) } else { math.sum(contributions) }
      noise = if rng.chance(0.5) { 0.0 } else { wild(edit rng, decades).abs() }
      is_used = contributions.map(_ => rng.chance(0.8))
      surprise = estimator.update(contributions, measured, noise, is_used)
      expect surprise is none or (surprise is some(one) and (one.amount / one.expected).is_finite())
      for i in 0..count { expect 0.0 <= estimator.uncertainty(i) <= 0.2 + 1e-9 }
    }
  }
}
