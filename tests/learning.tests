import effort { Allocator, Learning }
import ./near { near }
import ./rigs { axis, fans, healthy, vehicle }

test "an observation returns how far the prediction was off" {
  var allocator = Allocator.new([axis(1)], fans(2))
  expect allocator.observe([0.5, 0.25], [7.0]) == [-0.5]
}

test "a thruster that weakens is found, and the request is met again" {
  var allocator = vehicle(), plant = healthy(4, 1)
  plant.weave(edit allocator, 200)
  plant.strengths[each(0..4)] = each(0.0, 0.3, 0.7, 1.2)
  plant.weave(edit allocator, 200)
  expect near(allocator.strengths(), plant.strengths, 0.08)
  expect near(plant.cycle(edit allocator, [10.0, 3.0, 1.0]), [10.0, 3.0, 1.0], 0.3)
}

test "a weak thruster is worked less, and not harder" {
  var allocator = vehicle(), plant = healthy(4, 2)
  plant.strengths[0] = 0.2
  plant.weave(edit allocator, 200)
  commands = allocator.allocate([10.0, 0.0, 0.0]).commands
  expect commands[0] < 0.22 and commands[2] > 0.4 and commands[3] > 0.4  // Each was 0.25.
}

test "a change is still noticed after a long spell of one request" {
  var allocator = Allocator.new([axis(1)], fans(6)), plant = healthy(6, 3)
  plant.hold(edit allocator, [30.0], 20_000)
  expect near(allocator.strengths(), plant.strengths, 0.1)

  plant.strengths[2] = 0.0
  plant.hold(edit allocator, [30.0], 50)
  expect near(plant.cycle(edit allocator, [30.0]), [30.0], 0.5)
}

test "an idle or failed actuator keeps its estimate, whatever is measured" {
  var allocator = Allocator.new([axis(1)], fans(3))
  for _ in 0..10 { _ = allocator.observe([0.5, 0.5, 0.5], [12.0]) }
  before = copy allocator.strengths()

  allocator.mark_failed(2)
  for _ in 0..100 { _ = allocator.observe([1.0, 0.0, 0.5], [7.0]) }
  expect allocator.strengths()[1..] == before[1..]
  expect allocator.strengths()[0].is_near(0.3, 0.02)
}

test "one bad reading does no lasting harm" {
  var allocator = vehicle(), plant = healthy(4, 4)
  plant.weave(edit allocator, 100)
  glitch = each(0.0, -500.0, 1e30)
  _ = allocator.observe(allocator.allocate([20.0, 5.0, 2.0]).commands, [glitch, glitch, glitch])
  expect near(allocator.strengths(), plant.strengths, 0.08)
}

test "estimates recover after the power has been off for a long time" {
  var allocator = vehicle(), plant = healthy(4, 5)
  plant.strengths = List.filled(4, 0.0)
  plant.weave(edit allocator, 500)
  expect near(allocator.strengths(), plant.strengths, 0.02)

  plant.strengths = List.filled(4, 1.0)
  plant.weave(edit allocator, 500)
  expect near(allocator.strengths(), plant.strengths, 0.08)
}

test "a bad observation is refused" {
  var allocator = Allocator.new([axis(1)], fans(2))
  expect allocator.observe([0.5], [1.0]) fails :wrong_command_count
  expect allocator.observe([0.5, each(-0.1, 1.1, F64.nan())], [1.0]) fails :bad_command(1)
  expect allocator.observe([0.5, 0.5], []) fails :wrong_axis_count
  expect allocator.observe([0.5, 0.5], [F64.nan()]) fails :bad_value(0)
  expect allocator.strengths() == [1.0, 1.0]
}

test "a drift that's out of range is refused" {
  expect Allocator.new([], [], Learning { drift: each(-0.1, 0.3, F64.nan()) }) fails :bad_drift
}
