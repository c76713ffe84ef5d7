import effort { Actuator, Allocator }
import ./near { near }
import ./rigs { axis, fans, thruster, with_rates }

fn slow_and_quick() -> Allocator {
  Allocator.new([axis(1)], [with_rates(thruster([10.0]), 0.1, 0.1), thruster([10.0])])
}

test "a quick actuator covers for a slow one, and ordinary calls take no part" {
  var allocator = slow_and_quick()
  is_interrupted = each(false, true)
  for expected in [[0.1, 0.7], [0.2, 0.6], [0.3, 0.5], [0.4, 0.4], [0.4, 0.4]] {
    if is_interrupted {
      expect near(allocator.allocate([8.0]).commands, [0.4, 0.4])
      expect allocator.observe([1.0, -1.0], [0.0]) == [0.0]
    }

    answer = allocator.step([8.0], 1.0)
    expect near(answer.commands, expected) and near(answer.unmet, [0.0])
    expect allocator.last_commands() == answer.commands
  }
}

test "a step keeps the priorities that clipping would lose" {
  actuators = [
    with_rates(thruster([10.0, 10.0]), 0.1, 0.1),
    with_rates(thruster([10.0, -10.0]), 0.5, 0.5),
  ]
  var allocator = Allocator.new([axis(2), axis(1)], actuators)
  answer = allocator.step([0.0, 10.0], 1.0)
  expect near(answer.commands, [0.1, -0.1]) and near(answer.unmet, [0.0, 8.0])
}

test "an actuator slows down to neutral before it speeds up the other way" {
  servo = with_rates(Actuator { effect: [10.0], low: 0.0, high: 4.0, neutral: 2.0 }, 0.25, 1.0)
  var allocator = Allocator.new([axis(1)], [servo])
  expect allocator.last_commands() == [2.0]

  steps = [(-20.0, 0.25, 2.25), (-20.0, 1.5, 1.75), (-20.0, 100.0, 0.0), (20.0, 1.0, 2.75)]
  for (request, seconds, expected) in steps {
    allocator.set_commands([2.5])
    expect allocator.step([request], seconds).commands == [expected]
  }
}

fn running_fans() -> Allocator {
  var allocator = Allocator.new([axis(1)], fans(2).map(fan => with_rates(fan, 0.2, 0.1)))
  allocator.set_commands([0.5, 0.5])
  allocator
}

test "a marked fan stops at once, and ramps when it's put back" {
  var allocator = running_fans()
  allocator.mark_failed(0)
  answer = allocator.step([10.0], 1.0)
  expect answer.commands[0] == 0.0 and near(answer.commands, [0.0, 0.7])
  expect near(answer.unmet, [3.0])

  allocator.mark_working(0)
  expect near(allocator.step([10.0], 1.0).commands, [0.2, 0.8])

  allocator.set_commands([0.5, 0.5])
  slowing = allocator.step([0.0], 1.0)
  expect near(slowing.commands, [0.4, 0.4]) and near(slowing.unmet, [-8.0])
}

test "a fan that's put back before the next step ramps from where it was" {
  var allocator = running_fans()
  allocator.mark_failed(0)
  allocator.mark_working(0)
  expect near(allocator.step([20.0], 1.0).commands, [0.7, 0.7])
}

test "setting the commands changes no estimate or mark" {
  var allocator = running_fans()
  allocator.mark_failed(0)
  allocator.reset_strength(1, 0.25)
  allocator.set_commands([1.0, 1.0])
  expect allocator.last_commands() == [1.0, 1.0] and allocator.strengths() == [1.0, 0.25]

  answer = allocator.step([10.0], 1.0)
  expect answer.commands == [0.0, 1.0] and answer.predicted == [2.5]
  expect answer.suspects.map(suspect => suspect.actuator) == [1]
}

test "a bad call is refused, and the steps carry on as if it hadn't been made" {
  var allocator = slow_and_quick()
  _ = allocator.step([8.0], 1.0)
  for seconds in [0.0, -1.0, F64.nan(), F64.infinity(), 1.1e30] {
    expect allocator.step([8.0], seconds) fails :bad_seconds
  }

  expect allocator.step([F64.nan()], 1.0) fails :bad_value(0)
  expect allocator.step([], 1.0) fails :wrong_axis_count
  expect allocator.set_commands([0.0]) fails :wrong_command_count
  expect allocator.set_commands([0.0, each(1.5, F64.nan())]) fails :bad_command(1)
  expect allocator.observe_step([1.0, 2.0]) fails :wrong_axis_count
  expect allocator.observe_step([F64.nan()]) fails :bad_value(0)
  expect near(allocator.last_commands(), [0.1, 0.7]) and near(allocator.outputs(), [0.1, 0.7])
  expect near(allocator.step([8.0], 1.0).commands, [0.2, 0.6])
}

test "an actuator gets going, however small a part of its travel it covers in a step" {
  wide = with_rates(Actuator { effect: [0.0, 1.0], low: -9e8, high: 9e8 }, 1.0, 1.0)
  var allocator = Allocator.new([axis(1), axis(1)], [thruster([1.0, 0.0]), wide])
  wanted = each(-1.0, 1.0)
  for _ in 0..500 { _ = allocator.step([0.5, wanted], 0.001) }
  expect near(allocator.last_commands(), [0.5, wanted / 2.0])
}

test "an actuator whose work is close to rounding error stays at its ordinary command" {
  faint = with_rates(Actuator { effect: [1e-5], low: -1e-5, high: 1e-5 }, 1e-7, 1e-7)
  var allocator = Allocator.new([axis(1)], [thruster([1.0]), faint])
  request = [1.0 + 0.5e-10]
  ordinary = allocator.allocate(request).commands
  expect near(ordinary, [1.0, 0.5e-5], 1e-10)

  allocator.set_commands(ordinary)
  for _ in 0..20 { expect allocator.step(request, 1.0).commands == ordinary }
}
