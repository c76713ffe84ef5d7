// A faint effect is far smaller than others on its axis, but isn't stray, and so has to count. The
// solver's rounding is likeliest to upset the priorities there.

import effort { Actuator, Allocator }
import math
import random
import ./near { near }
import ./rigs { allocate_faint, axis, deliver, fan, thruster, wild }

test "a faint effect on higher axes doesn't pin an actuator that a lower axis needs" {
  actuators = [thruster([1.0, 1.0, 0.0]), thruster([1e-9, 0.0, 1.0])]
  answer = allocate_faint([axis(2), axis(2), axis(1)], actuators, [0.5 + 0.001e-9, 0.5, 0.001])
  expect near(answer.commands, [0.5, 0.001], 1e-6)
}

test "a request that can be met is met, when it hangs on a chain of faint effects" {
  actuators = [
    thruster([4e-8, 0.0, 0.3, 0.7]),
    thruster([0.3, 0.3, 0.0, 0.7]),
    thruster([0.0, 0.0, 4e-8, 0.7]),
  ]

  request = deliver(actuators, [1.0, 1.0, 1.0], [0.0, 0.5, -1.0])
  answer = allocate_faint([axis(4), axis(3), axis(2), axis(1)], actuators, request)
  expect near(answer.commands, [0.0, 0.5, -1.0])
}

test "an axis below those that needed a second try is still served" {
  actuators = [
    thruster([4e-8, 0.0, 0.3, 0.7, 0.0]),
    thruster([0.3, 0.3, 0.0, 0.7, 0.0]),
    thruster([0.0, 0.0, 4e-8, 0.7, 1.0]),
    thruster([0.0, 0.0, 0.0, 0.0, 1.0]),
  ]

  var request = deliver(actuators, [1.0, 1.0, 1.0, 1.0], [0.0, 0.5, -1.0, 0.0])
  request[4] = 5.0
  answer = allocate_faint(List.filled_by(5, at => axis(-at)), actuators, request)
  expect near(answer.commands, [0.0, 0.5, -1.0, 1.0])
}

// Each axis is disturbed by the actuator before, and its own actuator is too faint to make up for
// it.
test "a long chain of faint effects gets an answer" {
  (count, faint) = each((40, 1e-10), (120, 1e-3))
  axes = List.filled_by(count, at => axis(-at))
  actuators = List.filled_by(count, i => thruster(List.filled_by(count, at => {
    if at == i + 1 { 1.0 } else if at == i { faint } else { 0.0 }
  })))

  request = List.filled_by(count, at => if at == 0 { faint / 2.0 } else { 0.0 })
  expected = List.filled_by(count, i => if i == 0 { 0.5 } else { (-1.0).powi(i) })
  expect near(allocate_faint(axes, actuators, request).commands, expected)
}

// Neutral commands would meet the top axis, so it has to be met, whatever the others ask for.
fn keeps_the_top_axis(effects: [List<F64>], lower_request: [F64]) -> Bool {
  axes = [axis(2), axis(1), axis(1), axis(1)]
  answer = allocate_faint(axes, effects.map(effect => thruster(effect)), [0.0] + lower_request)
  answer.unmet[0].abs() <= 1e-8 * math.sum_of(effects, effect => effect[0].abs())
}

test "rounding among lower axes of very different sizes costs the top one nothing" {
  expect keeps_the_top_axis(
    [[0.0, 20.0, -800.0, -6e5], [0.001, 0.008, 0.007, 10.0], [-300.0, -600.0, -5000.0, 3e-7]],
    [0.0, 2e5, 0.0],
  )

  expect keeps_the_top_axis(
    [[0.0, 80.0, -8.0, 5e-6], [0.08, 0.0, 0.0, -8.0], [-60.0, -0.0002, 0.0, 0.0]],
    [-3e-5, 0.0002, 9e-5],
  )

  var rng = random.new(1)
  for _ in 0..10_000 {
    effects = List.filled_by(
      3 + rng.below(2),
      _ => List.filled_by(4, at => wild(edit rng, if at == 0 { 3.0 } else { 7.0 })),
    )
    expect keeps_the_top_axis(effects, List.filled_by(3, _ => wild(edit rng, 7.0)))
  }
}

// The first two axes come first, and any other is below them.
fn commands_for(actuators: [Actuator], request: [F64]) -> List<F64> {
  axes = List.filled_by(request.size, at => axis(Int(at < 2)))
  allocate_faint(axes, actuators, request).commands
}

test "effects at the edge of rounding error don't let a lower axis take an actuator" {
  actuators = [
    thruster([-1.0, -2e-11, 0.3]),
    thruster([-2e-11, -2e-11, 0.0]),
    thruster([0.0, -1.0, 2e-11]),
    thruster([1.0, 0.6, 0.0]),
  ]

  commands = commands_for(actuators, [1.0, 1.5, -10_000.0])
  expect near(deliver(actuators, [1.0, 1.0, 1.0, 1.0], commands)[..2], [1.0, 1.5])
}

test "actuators at the edge of rounding error don't keep a useful one idle" {
  actuators = [fan([-0.7, -1.0]), fan([0.0, -1e-11]), fan([-1e-11, -1e-11]), fan([0.0, -1e-11])]
  expect commands_for(actuators, [2.0, -2.0])[0].is_near(0.6 / 1.49, 1e-9)
}

test "actuators at the edge of rounding error don't hide what two axes would gain together" {
  useful = [fan([0.0, 0.9]), fan([-1.0, 0.6]), fan([1.0, 1e-11])]
  faint = [fan([1e-11, -1e-11]), fan([0.0, 1e-11]), fan([-1e-11, 0.0]), fan([1e-11, 0.0])]
  expect commands_for(useful[..] + faint, [-0.5, -0.5])[1].is_near(0.2 / 1.36, 1e-9)
}

test "pairs of faint effects don't let the lowest axis take from the middle one" {
  actuators = [
    thruster([-0.9, -3e-6, 0.0]),
    thruster([-0.6, -1.0, -3e-6]),
    thruster([3e-6, 0.0, 0.0]),
    thruster([-3e-6, -3e-6, 0.0]),
    thruster([-1.0, -1.0, 3e-6]),
    thruster([-3e-6, 3e-6, -3e-6]),
  ]

  answer = Allocator.new([axis(3), axis(2), axis(1)], actuators).allocate([-0.5, 2.0, -1000.0])
  expect near(answer.predicted[..2], [-0.5, 0.8], 1e-4)
}

// This fails if `pivot_resolution` is as coarse as the solver's usual one.
test "a tiny goal that hangs on a faint effect isn't dropped for the lower axes' sake" {
  actuators = [
    thruster([0.0, 0.001, 1.0, 0.0]),
    thruster([0.00001, 1.0, 0.0, 2.0]),
    thruster([1.0, 0.0, 0.00001, 1.0]),
  ]

  allocator = Allocator.new([axis(1), axis(0), axis(1), axis(0)], actuators)
  expect near(allocator.allocate([0.0, 1.0, -1.0, -1.0]).commands, [-1.0, 0.0, 0.0], 1e-4)
}

test "the top axes come as close as they would alone, with effects around 1e-11" (seed: u32) {
  set_time_limit(120s)
  var rng = random.new(seed)
  for _ in 0..200 {
    (count, low) = (3 + rng.below(3), F64(-rng.below(2)))
    actuators = List.filled_by(3 + rng.below(8), _ => {
      effect = List.filled_by(count, _ => {
        [0.0, 1e-11, 2e-11 * rng.float(), 1.0, rng.float()][rng.below(5)].copysign(rng.normal())
      })

      Actuator { effect, low, high: 1.0 }
    })

    request = List.filled_by(count, at => if at < 2 { rng.normal() } else { wild(edit rng, 4.0) })
    trimmed = actuators.map(one => Actuator { ..one, effect: one.effect[..2] })
    sound = actuators.map(_ => 1.0)
    alone = deliver(trimmed, sound, commands_for(trimmed, request[..2]))
    expect near(deliver(trimmed, sound, commands_for(actuators, request)), alone, 1e-7)
  }
}
