import random
import /tests/near { near }

const free = Actuator { effect: [], low: 0.0, high: 4.0, neutral: 2.0 }
const ramped = Actuator { ..free, speed_up_rate: 0.25, slow_down_rate: 1.0 }

test "a command moves away from neutral at one rate, and toward it at the other" {
  expect reach(ramped, 2.0, 1.0) == Reach { low: 1.75, high: 2.25 }
  expect reach(ramped, 2.5, 0.25) == Reach { low: 2.25, high: 2.5625 }
  expect reach(ramped, 1.5, 0.25) == Reach { low: 1.4375, high: 1.75 }
}

test "to cross neutral, it slows down first, and speeds up in the time that's left" {
  expect reach(ramped, 2.5, 0.5) == Reach { low: 2.0, high: 2.625 }
  expect reach(ramped, 2.5, 1.5) == Reach { low: 1.75, high: 2.875 }
  expect reach(ramped, 1.5, 1.5) == Reach { low: 1.125, high: 2.25 }
}

test "with time enough or with no rates, the reach is the limits" {
  expect reach(ramped, 2.5, 1e30) == Reach { low: 0.0, high: 4.0 }
  expect reach(free, 2.5, 5e-324) == Reach { low: 0.0, high: 4.0 }
}

test "with no slow-down rate, the whole step is left for speeding up on the other side" {
  actuator = Actuator { ..ramped, slow_down_rate: none }
  expect reach(actuator, 3.5, 1.0) == Reach { low: 1.75, high: 3.75 }
}

test "with no speed-up rate, an actuator that can get to neutral can get anywhere" {
  actuator = Actuator { ..ramped, speed_up_rate: none }
  expect reach(actuator, 3.0, 0.5) == Reach { low: 2.5, high: 4.0 }
  expect reach(actuator, 3.0, each(1.0, 1.5)) == Reach { low: 0.0, high: 4.0 }
}

test "rounding in the time that it takes to slow down doesn't put neutral out of reach" {
  actuator = Actuator { ..free, low: -1.0, neutral: 0.0, speed_up_rate: 1e30, slow_down_rate: 0.1 }
  expect reach(actuator, 0.1 * 3.0, 3.0).low == 0.0
}

test "two steps reach as far as one that's as long as both" (seed: u32) {
  var rng = random.new(seed)
  actuator = Actuator {
    ..free,
    speed_up_rate: 0.1 + rng.float(),
    slow_down_rate: 0.1 + rng.float(),
  }

  (from, first, second) = (4.0 * rng.float(), 0.1 + 2.0 * rng.float(), 0.1 + 2.0 * rng.float())
  (part, whole) = (reach(actuator, from, first), reach(actuator, from, first + second))
  ends = [reach(actuator, part.low, second).low, reach(actuator, part.high, second).high]
  expect near(ends, [whole.low, whole.high])
}

test "an output closes the same fraction of its distance from either side" {
  expect near([follow(1.0, 3.0, 2.0, 2.0), follow(3.0, 1.0, 2.0, 2.0)], [2.264241, 1.735759], 1e-6)
  expect near([follow(1.0, 3.0, 2.0, 1.0), follow(3.0, 1.0, 2.0, 1.0)], [1.786939, 2.213061], 1e-6)
}

test "an output arrives exactly if it has no lag, or time enough" {
  expect follow(each(-0.7, 1e8), 0.1, each(0.0, -0.0, 5e-324), 1.0) == 0.1
}

test "an output still moves in a step that's far shorter than its lag" {
  expect follow(0.0, 1.0, 1e30, 1.0).is_near(1e-30, 1e-45)
}
