import effort { Actuator, Allocator, Learning }
import random
import ./near { near }
import ./rigs { axis, corners, deliver, fans, healthy, random_actuators, thruster, vehicle }

test "an observation returns how far the prediction was off" {
  var allocator = Allocator.new([axis(1)], fans(2))
  expect allocator.observe([0.5, 0.25], [7.0]) == [-0.5]
}

test "a thruster that weakens is found, and the request is met again" {
  var allocator = vehicle(), plant = healthy(4, 1)
  plant.weave(edit allocator, 200)
  plant.strengths[each(0..4)] = each(0.0, 0.3, 0.7, 1.2)
  plant.weave(edit allocator, 200)
  expect near(allocator.strengths(), plant.strengths, 0.08)
  expect near(plant.cycle(edit allocator, [10.0, 3.0, 1.0]), [10.0, 3.0, 1.0], 0.3)
}

test "a weak thruster is worked less, and not harder" {
  var allocator = vehicle(), plant = healthy(4, 2)
  plant.strengths[0] = 0.2
  plant.weave(edit allocator, 200)
  commands = allocator.allocate([10.0, 0.0, 0.0]).commands
  expect commands[0] < 0.22 and commands[2] > 0.4 and commands[3] > 0.4  // Each was 0.25.
}

test "a change is still noticed after a long spell of one request" {
  var allocator = Allocator.new([axis(1)], fans(6)), plant = healthy(6, 3)
  plant.repeat(edit allocator, [30.0], 20_000)
  expect near(allocator.strengths(), plant.strengths, 0.1)

  plant.strengths[2] = 0.0
  plant.repeat(edit allocator, [30.0], 50)
  expect near(plant.cycle(edit allocator, [30.0]), [30.0], 0.5)
}

test "an idle or failed actuator keeps its estimate, whatever is measured" {
  var allocator = Allocator.new([axis(1)], fans(3))
  for _ in 0..10 { _ = allocator.observe([0.5, 0.5, 0.5], [12.0]) }
  before = copy allocator.strengths()

  allocator.mark_failed(2)
  for _ in 0..100 { _ = allocator.observe([1.0, 0.0, 0.5], [7.0]) }
  expect allocator.strengths()[1..] == before[1..]
  expect allocator.strengths()[0].is_near(0.3, 0.02)
}

test "one bad reading does no lasting harm" {
  var allocator = vehicle(), plant = healthy(4, 4)
  plant.weave(edit allocator, 100)
  glitch = each(0.0, -500.0, 1e30)
  _ = allocator.observe(allocator.allocate([20.0, 5.0, 2.0]).commands, [glitch, glitch, glitch])
  expect near(allocator.strengths(), plant.strengths, 0.08)
}

test "estimates recover after the power has been off for a long time" {
  var allocator = vehicle(), plant = healthy(4, 5)
  plant.strengths = List.filled(4, 0.0)
  plant.weave(edit allocator, 500)
  expect near(allocator.strengths(), plant.strengths, 0.02)

  plant.strengths = List.filled(4, 1.0)
  plant.weave(edit allocator, 500)
  expect near(allocator.strengths(), plant.strengths, 0.08)
}

test "a bad observation is refused" {
  var allocator = Allocator.new([axis(1)], fans(2))
  expect allocator.observe([0.5], [1.0]) fails :wrong_command_count
  expect allocator.observe([0.5, each(-0.1, 1.1, F64.nan())], [1.0]) fails :bad_command(1)
  expect allocator.observe([0.5, 0.5], []) fails :wrong_axis_count
  expect allocator.observe([0.5, 0.5], [F64.nan()]) fails :bad_value(0)
  expect allocator.strengths() == [1.0, 1.0]
}

test "a drift that's out of range is refused" {
  expect Allocator.new([], [], Learning { drift: each(-0.1, 0.3, F64.nan()) }) fails :bad_drift
}

test "an observation is compared with the estimates that were held before it" {
  var allocator = Allocator.new([axis(1)], fans(2))
  allocator.reset_strength(0, 0.5)
  expect allocator.observe([0.5, 0.25], [7.0]) == [2.0]
}

test "each axis is trusted as far as its own noise allows" {
  apart = [thruster([10.0, 0.0]), thruster([0.0, 10.0])]
  var allocator = Allocator.new([axis(1, 2.0), axis(1, 6.0)], apart)
  _ = allocator.observe([1.0, 1.0], [6.0, 6.0])

  // Each prediction has a variance of 4, so the estimates move 4/8 and 4/40 of the way to 0.6.
  expect near(allocator.strengths(), [0.8, 0.96], 1e-6)
}

// Counts the observations that it takes to suspect a dead fan that has long been known as sound.
fn time_to_suspect(drift: F64) -> Int {
  var allocator = Allocator.new([axis(1)], fans(1), Learning { drift })
  for _ in 0..200 { _ = allocator.observe([1.0], [10.0]) }

  var count = 0
  while allocator.suspects().is_empty() and count < 1000 {
    _ = allocator.observe([1.0], [0.0])
    count += 1
  }

  count
}

test "more drift finds a failure sooner" {
  expect time_to_suspect(0.0) == 1000
  expect 1000 > time_to_suspect(0.01) > time_to_suspect(0.05) > time_to_suspect(0.2)
}

test "the same is learned whatever unit the commands are in, and wherever neutral is" {
  pulses = corners().map(one => {
    Actuator { effect: one.effect.map(e => e / 400.0), low: 1100.0, high: 1900.0, neutral: 1500.0 }
  })

  var plain = vehicle(), pulsed = Allocator.new([axis(1), axis(2), axis(3)], pulses)
  var plant = healthy(4, 6), twin = healthy(4, 6)
  for strength in [1.0, 0.2, 0.7] {
    (plant.strengths[1], twin.strengths[1]) = (strength, strength)
    plant.weave(edit plain, 50)
    twin.weave(edit pulsed, 50)
    expect near(pulsed.strengths(), plain.strengths())
  }
}

test "nothing is forgotten of a marked actuator, even if it's driven while nothing fits" {
  var allocator = Allocator.new([axis(1)], fans(2))
  for _ in 0..50 { _ = allocator.observe([0.0, 1.0], [3.0]) }
  before = allocator.suspects()
  expect before.size == 1

  allocator.mark_failed(1)
  for _ in 0..50 { _ = allocator.observe([1.0, 1.0], [100.0]) }
  allocator.mark_working(1)
  expect allocator.suspects() == before
}

test "a dead fan at full power doesn't drag down the estimate of a sound one" {
  var allocator = Allocator.new([axis(1, 0.0)], fans(2))
  allocator.reset_strength(0, 0.0)
  for _ in 0..1000 { _ = allocator.observe([1.0, 0.02], [0.2]) }
  expect near(allocator.strengths(), [0.001, 1.0], 0.01)
}

test "estimates that are right stay right under exact measurements, dead ones too" (seed: u32) {
  var rng = random.new(seed)
  axes = List.filled_by(1 + rng.below(4), _ => axis(0, [0.0, 0.001, 0.1][rng.below(3)]))
  actuators = random_actuators(edit rng, axes.size, 1 + rng.below(6))
  truth = actuators.map(_ => [0.0, 1.0, 2.0 * rng.float()][rng.below(3)])
  var allocator = Allocator.new(axes, actuators)
  for i, strength in truth { allocator.reset_strength(i, strength) }

  before = copy allocator.strengths()
  for _ in 0..30 {
    commands = allocator.allocate(axes.map(_ => 10.0 * rng.normal())).commands
    _ = allocator.observe(commands, deliver(actuators, truth, commands))
    expect near(allocator.strengths(), before)
  }
}
