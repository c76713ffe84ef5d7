import effort { Actuator, Allocator, Axis, Learning }
import random
import ./near { near }
import ./rigs { axis, corners, deliver, fans, random_actuators, thruster, without_strays }

test "a request that can be met is shared evenly" {
  answer = Allocator.new([axis(1), axis(2), axis(3)], corners()).allocate([20.0, 0.0, 5.0])
  expect near(answer.commands, [0.75, 0.25, 0.75, 0.25])
  expect near(answer.unmet, [0.0, 0.0, 0.0])
}

test "the axis of lower priority gives way, wherever it's listed" {
  yaw_first = Allocator.new([axis(1), axis(2), axis(3)], corners())
  expect near(yaw_first.allocate([40.0, 0.0, 10.0]).unmet, [20.0, 0.0, 0.0])

  surge_first = Allocator.new([axis(Int.max_value()), axis(0), axis(Int.min_value())], corners())
  expect near(surge_first.allocate([40.0, 0.0, 10.0]).unmet, [0.0, 0.0, 10.0])
}

test "no request on a lower axis is large enough to cost a higher one anything" {
  allocator = Allocator.new([axis(1), axis(2), axis(3)], corners())
  expect near(allocator.allocate([each(1e3, 1e15, 1e30), 0.0, 10.0]).predicted, [20.0, 0.0, 10.0])
}

test "a small request is no reason to share a shortfall between priorities" {
  wanted = each(1e-6, 1e-8, 1e-9, 1e-10, 1e-15)
  allocator = Allocator.new([axis(2), axis(1)], [thruster([1.0, 1.0])])
  expect near(allocator.allocate([wanted, -wanted]).commands, [wanted], wanted / 1e6)
}

test "axes of equal priority share a shortfall by weight" {
  both = [thruster([1.0, 1.0])]
  expect near(Allocator.new([axis(1), axis(1)], both).allocate([1.0, 0.0]).commands, [0.5])

  heavy = Axis { ..axis(1), weight: 2.0 }
  expect near(Allocator.new([heavy, axis(1)], both).allocate([1.0, 0.0]).commands, [0.8])
}

test "the unit of a command doesn't change an actuator's share" {
  pulses = Actuator { effect: [0.025], low: 1100.0, high: 1900.0, neutral: 1500.0 }
  allocator = Allocator.new([axis(1)], [thruster([10.0]), pulses])
  expect near(allocator.allocate([10.0]).commands, [0.5, 1700.0])
  expect allocator.allocate([0.0]).commands == [0.0, 1500.0]
  expect allocator.allocate([-99.0]).commands == [-1.0, 1100.0]
}

test "a tiny request is met too, as when a controller's output dies away" {
  wanted = each(1e-15, 1e-150, 1e-300, 1e-315)
  answer = Allocator.new([axis(1), axis(2), axis(3)], corners()).allocate([wanted, 0.0, 0.0])
  expect near(answer.unmet, [0.0, 0.0, 0.0], wanted / 1e6)
}

test "an axis with next to no authority doesn't stop the others, or itself" {
  tiny = each(1e-170, 1e-200, 1e-320)
  axes = [axis(1), axis(each(0, 1, 2))]
  allocator = Allocator.new(axes, [thruster([1.0, 0.0]), thruster([0.0, tiny])])
  expect near(allocator.allocate([0.5, 0.0]).commands, [0.5, 0.0])
  expect near(allocator.allocate([0.5, tiny / 4.0]).commands, [0.5, 0.25])
  expect near(allocator.allocate([0.5, each(-1.0, -1e30)]).commands, [0.5, -1.0])
}

test "a request that's hopelessly out of reach still pulls in proportion" {
  tiny = each(1e-200, 1e-300)
  allocator = Allocator.new([axis(1), axis(1)], [thruster([tiny, tiny])])
  expect allocator.allocate([1.0, 0.0]).commands == [1.0]
  expect allocator.allocate([1.0, -1.1]).commands == [-1.0]
  expect allocator.allocate([1e30, -1e29]).commands == [1.0]
}

test "the least weight is enough for an axis that nothing competes with" {
  light = Axis { ..axis(1), weight: each(1e-170, 5e-324) }
  heavy = Axis { ..axis(each(0, 1, 2)), weight: 1e30 }
  allocator = Allocator.new([light, heavy], [thruster([0.1, 0.0]), thruster([0.0, 1.0])])
  expect near(allocator.allocate([0.05, 0.25]).commands, [0.5, 0.25])
}

test "one-way actuators stay off when asked to run backward" {
  answer = Allocator.new([axis(1)], fans(2)).allocate([-3.0])
  expect answer.commands == [0.0, 0.0] and answer.unmet == [-3.0]
}

test "a rig may have no actuators, no axes, or an actuator that can't move" {
  expect Allocator.new([axis(1)], []).allocate([2.0]).unmet == [2.0]
  expect Allocator.new([], [thruster([])]).allocate([]).commands == [0.0]

  fixed = Actuator { effect: [1.0], low: 3.0, high: 3.0, neutral: 3.0 }
  expect Allocator.new([axis(1)], [fixed]).allocate([2.0]).commands == [3.0]
}

test "a request is met while an actuator is nearly dead" {
  var allocator = Allocator.new([axis(1)], [thruster([10.0]), thruster([10.0])])
  allocator.reset_strength(0, each(0.0, 0.01, 0.09))
  wanted = each(5.0, 10.005)
  expect near(allocator.allocate([wanted]).unmet, [0.0])
}

test "an effort is measured against the longer travel, and not the whole range" {
  forward = Actuator { effect: [1.0], low: -0.25, high: 1.0 }
  backward = Actuator { effect: [1.0], low: 4.0, high: 5.5, neutral: 5.0 }
  allocator = Allocator.new([axis(1)], [thruster([1.0]), forward, backward])
  expect near(allocator.allocate([0.75]).commands, [0.25, 0.25, 5.25])
}

test "requests that cancel out leave the actuators exactly at neutral" {
  first = Actuator { effect: [-1.0, 0.0, -1.0], low: 2.0, high: 5.0, neutral: 2.0 }
  second = Actuator { effect: [0.0, 1.0, -1.0], low: -4.0, high: 1.0, neutral: -2.0 }
  var allocator =
    Allocator.new([axis(1), axis(1), axis(1)], [first, second], Learning { probing: false })
  allocator.reset_strength(0, 0.005537266873308465)
  allocator.reset_strength(1, 0.5)
  expect allocator.allocate([1.0, -1.0, -1.0]).commands == [2.0, -2.0]
}

test "a nearly dead actuator that has no work is left exactly at neutral" {
  actuators = [
    Actuator { effect: [1.0, -1.0, 1.0], low: 0.0, high: 3.0 },
    Actuator { effect: [-2.0, 0.0, 1.0], low: -3.0, high: 2.0 },
    Actuator { effect: [0.0, 1.0, 0.0], low: -3.0, high: 0.0 },
    Actuator { effect: [2.0, -2.0, -1.0], low: -3.0, high: 1.0 },
  ]

  var allocator = Allocator.new([axis(3), axis(2), axis(1)], actuators, Learning { probing: false })
  for i, strength in [0.001, 0.5, 0.001, 1.0] { allocator.reset_strength(i, strength) }

  expect allocator.allocate([-2.0, 0.0, 1.0]).commands[0] == 0.0
}

test "a bad request is refused" {
  allocator = Allocator.new([axis(1)], fans(2))
  expect allocator.allocate([1.0, 2.0]) fails :wrong_axis_count
  expect allocator.allocate([each(F64.nan(), F64.infinity(), -1e31)]) fails :bad_value(0)
}

fn expect_possible_request_met(seed: u32) {
  var rng = random.new(seed)
  axes = List.filled_by(1 + rng.below(8), _ => axis(rng.below(5)))
  actuators = random_actuators(edit rng, axes.size, 1 + rng.below(24))
  commands = actuators.map(one => [one.low, one.high, (one.low + one.high) / 2.0][rng.below(3)])
  (counted, healthy) = (without_strays(actuators), List.filled(actuators.size, 1.0))
  request = deliver(counted, healthy, commands)

  answer = Allocator.new(axes, actuators).allocate(request)
  expect near(deliver(counted, healthy, answer.commands), request, 1e-7)
  expect near(answer.predicted, deliver(actuators, healthy, answer.commands))
}

test "whatever some commands could deliver is met in full" (seed: u32) {
  expect_possible_request_met(seed)
}

test "a possible request is met on a drawn rig that happens to have a stray effect" {
  expect_possible_request_met(880_335_594)
}

test "the higher axes get what they would if the lower ones didn't exist" (seed: u32) {
  var rng = random.new(seed)
  higher = List.filled_by(1 + rng.below(4), _ => axis(10 + rng.below(3)))
  axes = higher + List.filled_by(1 + rng.below(4), _ => axis(rng.below(3)))
  actuators = random_actuators(edit rng, axes.size, 1 + rng.below(24))
  request = List.filled_by(axes.size, _ => 60.0 * rng.normal())

  trimmed = actuators.map(one => Actuator { ..one, effect: one.effect[..higher.size] })
  alone = Allocator.new(higher, trimmed).allocate(request[..higher.size])
  together = Allocator.new(axes, actuators).allocate(request)
  (counted, healthy) = (without_strays(trimmed), List.filled(actuators.size, 1.0))
  expect near(
    deliver(counted, healthy, together.commands),
    deliver(counted, healthy, alone.commands),
    1e-7,
  )
}

// The best commands are unique, so a search that stopped short would show as a difference.
test "a large building's fans get the same commands in whichever order they're listed" (seed: u32) {
  var rng = random.new(seed)
  rooms = List.filled_by(5 + rng.below(16), _ => axis(rng.below(10)))
  ducts = List.filled_by(10 + rng.below(50), _ => {
    effect =
      List.filled_by(rooms.size, _ => if rng.chance(0.2) { F64(rng.below(4) - 1) } else { 0.0 })
    Actuator { effect, low: 0.0, high: 1.0 }
  })

  request = rooms.map(_ => if rng.chance(0.4) { 0.0 } else { F64(rng.below(6)) })
  forward = Allocator.new(rooms, ducts).allocate(request)
  backward = Allocator.new(rooms, ducts.reversed()).allocate(request)
  expect near(forward.commands, backward.commands.reversed(), 1e-7)
}
