import effort { Actuator, Allocator, Learning }
import random
import ./near { near }
import ./rigs { axis, deliver, fans, random_actuators, with_random_rates, with_rates }

fn lagging_fans(count: Size, lag: F64) -> Allocator {
  Allocator.new([axis(1)], fans(count).map(fan => Actuator { ..fan, lag }))
}

test "an output lags behind its command, and the prediction doesn't" {
  var allocator = lagging_fans(1, 2.0)
  answer = allocator.step([10.0], 2.0)
  expect answer.commands == [1.0] and answer.predicted == [10.0] and answer.unmet == [0.0]
  expect near(allocator.outputs(), [0.632121], 1e-6)

  expect allocator.step([0.0], 2.0).commands == [0.0]
  expect near(allocator.outputs(), [0.232544], 1e-6)
}

test "an output starts at neutral" {
  servo = Actuator { effect: [1.0], low: 0.0, high: 4.0, neutral: 2.0, lag: 1.0 }
  expect Allocator.new([axis(1)], [servo]).outputs() == [2.0]
}

test "a marked fan's output runs down from where it was set" {
  var allocator = lagging_fans(1, 2.0)
  allocator.set_commands([1.0])
  allocator.mark_failed(0)
  expect allocator.outputs() == [1.0]

  expect allocator.step([10.0], 2.0).commands == [0.0]
  expect near(allocator.outputs(), [0.367879], 1e-6)
}

test "an output that's running down counts in the comparison, but its fan is unused" {
  var allocator = lagging_fans(1, 2.0)
  _ = allocator.step([10.0], 2.0)
  _ = allocator.step([0.0], 2.0)
  expect near(allocator.observe_step([0.0]), [-2.32544], 1e-5)
  expect allocator.strengths() == [1.0]
}

test "a marked fan's output isn't credited to the one that takes over" {
  var allocator = lagging_fans(2, 2.0)
  allocator.set_commands([0.5, 0.5])
  allocator.mark_failed(0)
  _ = allocator.step([10.0], 1.0)
  expect near(allocator.observe_step([10.0]), [0.0]) and near(allocator.strengths(), [1.0, 1.0])

  // Nor is a shortfall blamed on it, until the marked one has run down.
  for _ in 0..100 { expect near(allocator.observe_step([8.0]), [-2.0]) }
  expect allocator.strengths() == [1.0, 1.0]

  // A shortfall has to persist, or it's taken for a glitch.
  _ = allocator.step([10.0], 7.0)
  for _ in 0..100 { _ = allocator.observe_step([8.0]) }
  expect allocator.strengths()[0] == 1.0 and allocator.strengths()[1] < 0.9
}

// Switches a fan that has a lag of 4 between two requests. Returns its estimate after each cycle.
fn estimates_while_switching(uses_steps: Bool, dies_at: Int) -> List<F64> {
  var allocator = lagging_fans(1, 4.0), flow = 0.0, estimates = List<F64>()
  for cycle in 0..200 {
    request = [if cycle % 10 < 5 { 8.0 } else { 2.0 }]
    answer = if uses_steps { allocator.step(request, 1.0) } else { allocator.allocate(request) }
    flow += (1.0 - (-0.25).exp()) * (10.0 * answer.commands[0] - flow)
    measured = [if cycle < dies_at { flow } else { 0.0 }]
    _ = if uses_steps {
      allocator.observe_step(measured)
    } else {
      allocator.observe(answer.commands, measured)
    }

    expect allocator.suspects().is_empty() == (allocator.strengths()[0] >= 0.5)
    estimates.push(allocator.strengths()[0])
  }

  estimates
}

test "a sound fan that lags keeps its estimate in steps, and loses it in ordinary calls" {
  expect near(estimates_while_switching(true, 200), List.filled(200, 1.0))
  expect estimates_while_switching(false, 200).min() is some(lowest) and lowest.is_near(0.36, 0.01)
}

test "a fan that lags is suspected within 30 steps of dying" {
  expect estimates_while_switching(true, 100)[129] < 0.5
}

test "of eight thrusters that ramp and lag by three cycles, only a dead one is suspected" {
  set_time_limit(120s)
  var rng = random.new(each(0..4))
  thrusters = List.filled_by(8, _ => {
    effect = List.filled_by(6, _ => 10.0 * rng.normal())
    with_rates(Actuator { effect, low: -0.8, high: 1.0, lag: 0.3 }, 2.0, 4.0)
  })

  var allocator = Allocator.new(List.filled_by(6, at => axis(at / 2)), thrusters)
  var truth = List.filled(8, 1.0), outputs = List.filled(8, 0.0), request = List<F64>()
  for cycle in 0..600 {
    if cycle % 5 == 0 { request = List.filled_by(6, _ => 10.0 * rng.normal()) }
    if cycle == 300 { truth[2] = 0.0 }
    answer = allocator.step(request, 0.1)
    if cycle < 300 { expect answer.suspects.is_empty() }

    for i, command in answer.commands {
      outputs[i] = command + (outputs[i] - command) * (-1.0 / 3.0).exp()
    }

    _ = allocator.observe_step(
      deliver(thrusters, truth, outputs).map(value => value + 0.1 * rng.normal())
    )
  }

  expect allocator.suspects().map(suspect => suspect.actuator) == [2]
  expect near(allocator.strengths(), truth, 0.05)
}

test "with no lags, observing a step is an ordinary observation of its commands" (seed: u32) {
  var rng = random.new(seed)
  axes = List.filled_by(1 + rng.below(3), _ => axis(rng.below(2)))
  actuators = random_actuators(edit rng, axes.size, 1 + rng.below(5))
    .map(one => with_random_rates(edit rng, one))
  var allocator = Allocator.new(axes, actuators, Learning { suspect_below: 1.0 })
  var twin = copy allocator
  truth = actuators.map(_ => rng.float())
  for _ in 0..40 {
    request = axes.map(_ => 5.0 * rng.normal())
    answer = allocator.step(request, 1.0)
    expect twin.step(request, 1.0) == answer

    // A mark can come between a step and its observation.
    if rng.chance(0.05) {
      chosen = rng.below(actuators.size)
      allocator.mark_failed(chosen)
      twin.mark_failed(chosen)
    }

    measured = deliver(actuators, truth, answer.commands)
    expect allocator.observe_step(measured) == twin.observe(answer.commands, measured)
    expect allocator.strengths() == twin.strengths()
  }
}
