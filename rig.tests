const flow = Axis { priority: 1, noise: 0.1 }
const fan = Actuator { effect: [2.0], low: 0.0, high: 1.0 }

test "a prediction is measured from neutral, and scaled by strength" {
  servo = Actuator { effect: [0.25, -0.5], low: 1100.0, high: 1900.0, neutral: 1500.0 }
  rig = Rig.new([flow, flow], [servo, Actuator { ..fan, effect: [2.0, 0.0] }])
  expect rig.predict([1600.0, 1.0], [0.5, 1.0]) == [14.5, -25.0]
}

test "a bad axis is refused by its position" {
  bad = each(-1.0, 1e31, F64.infinity(), F64.nan())
  expect Rig.new([flow, Axis { ..flow, noise: bad }], []) fails :bad_noise(1)
  expect Rig.new([flow, Axis { ..flow, weight: bad }], []) fails :bad_weight(1)
  expect Rig.new([Axis { ..flow, weight: 0.0 }], []) fails :bad_weight(0)
}

test "a bad actuator is refused by its position" {
  bad = each(-1e31, 1e31, F64.infinity(), F64.nan())
  expect Rig.new([flow], [fan, Actuator { ..fan, effect: [] }]) fails :wrong_effect_count(1)
  expect Rig.new([flow], [fan, Actuator { ..fan, effect: [bad] }]) fails :bad_effect(1)
  expect Rig.new([flow], [Actuator { ..fan, low: bad }]) fails :bad_limits(0)
  expect Rig.new([flow], [Actuator { ..fan, high: bad }]) fails :bad_limits(0)
  expect Rig.new([flow], [Actuator { ..fan, neutral: bad }]) fails :bad_limits(0)
}

test "a bad rate is refused by its actuator's position" {
  bad = each(0.0, -1.0, F64.nan(), F64.infinity(), 1.1e30)
  expect Rig.new([flow], [fan, Actuator { ..fan, speed_up_rate: bad }]) fails :bad_rate(1)
  expect Rig.new([flow], [fan, Actuator { ..fan, slow_down_rate: bad }]) fails :bad_rate(1)
  expect "{SetupError.bad_rate(1)}".contains("actuator 1")
}

test "a bad lag is refused by its actuator's position" {
  bad = each(-1.0, F64.nan(), F64.infinity(), 1.1e30)
  expect Rig.new([flow], [fan, Actuator { ..fan, lag: bad }]) fails :bad_lag(1)
  expect "{SetupError.bad_lag(1)}".contains("actuator 1")
}

test "rates and lags are accepted up to the ends of their ranges" {
  (rate, lag) = (each(5e-324, 1e30), each(0.0, 1e30))
  timed = Actuator { ..fan, speed_up_rate: rate, slow_down_rate: rate, lag }
  expect Rig.new([flow], [timed]) succeeds
}

test "neutral has to be within the limits, since a failed actuator must keep to both" {
  expect Rig.new([flow], [Actuator { ..fan, low: 0.2 }]) fails :bad_limits(0)
}

test "the defaults for learning stay as they are" {
  expect Learning {} == Learning { drift: 0.05, suspect_below: 0.5, probing: true }
}
