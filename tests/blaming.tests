// A sound actuator mustn't look dead because of another's failure, or it would be switched off.

import effort { Actuator, Allocator, Suspect }
import math
import ./near { near }
import ./rigs { axis, fans, thruster }

// Two fans with a lag of 2 have run for 1000 steps when the first is marked. It either stops dead
// or coasts. Returns the second's estimate at the mark, and after each of 1000 more steps.
fn estimates_after_mark(coasts: Bool, second_dies_at: Int = 1000) -> List<F64> {
  var allocator = Allocator.new([axis(1)], fans(2).map(fan => Actuator { ..fan, lag: 2.0 }))
  var flows = [0.0, 0.0], estimates = List<F64>()
  for since_mark in -1000..1000 {
    if since_mark == 0 { allocator.mark_failed(0) }
    for i, command in allocator.step([16.0], 0.02).commands {
      flows[i] += (1.0 - (-0.01).exp()) * (10.0 * command - flows[i])
    }

    if since_mark >= 0 and not coasts { flows[0] = 0.0 }
    if since_mark >= second_dies_at { flows[1] = 0.0 }
    _ = allocator.observe_step([math.sum(flows)])
    expect allocator.suspects().is_empty() == (allocator.strengths()[1] >= 0.5)
    if since_mark >= -1 { estimates.push(allocator.strengths()[1]) }
  }

  estimates
}

test "marking a fan that has seized doesn't make the other look dead" {
  estimates = estimates_after_mark(coasts: false)
  expect estimates.all(estimate => 0.98 <= estimate <= 1.02)
  expect estimates[..=400].all(estimate => estimate == estimates[0])
}

test "marking a fan that coasts leaves the other's estimate at 1" {
  expect near(estimates_after_mark(coasts: true), List.filled(1001, 1.0))
}

test "a second failure is found once the marked fan has run down" {
  estimates = estimates_after_mark(coasts: false, second_dies_at: 100)
  expect estimates[..=400].all(estimate => estimate >= 0.5) and estimates[500] < 0.5
}

test "an axis is only passed over while the marked output is off neutral, and above its noise" {
  (lag, output, strength, noise, learns) = each(
    (2.0, 2.5, 1.0, 4.9, false),
    (2.0, 2.5, 1.0, 5.0, true),
    (2.0, 1.5, 0.5, 2.4, false),
    (2.0, 1.5, 0.5, 2.6, true),
    (2.0, 2.00031, 1.0, 0.0, false),
    (2.0, 2.00029, 1.0, 0.0, true),
    (0.0, 2.5, 1.0, 0.1, true),
  )

  servo = Actuator { effect: [10.0, 0.0], low: -1.0, high: 3.0, neutral: 2.0, lag }
  actuators = [servo, thruster([10.0, 0.0]), thruster([0.0, 10.0])]
  var allocator = Allocator.new([axis(1, noise), axis(1)], actuators)
  allocator.set_commands([output, 1.0, 1.0])
  allocator.reset_strength(0, strength)
  allocator.mark_failed(0)

  // An ordinary observation ignores lags.
  var ordinary = copy allocator
  surprises = ordinary.observe([output, 1.0, 1.0], [5.0, 5.0])
  expect ordinary.strengths()[1] < 1.0 and ordinary.strengths()[2] < 1.0

  expect allocator.observe_step([5.0, 5.0]) == surprises
  expect allocator.strengths()[1] == if learns { ordinary.strengths()[1] } else { 1.0 }
  expect allocator.strengths()[2] == ordinary.strengths()[2]
}

test "each marked fan is compared with the noise by itself" {
  (first, measured, estimate) = each((0.06, 7.2, 0.6818), (0.11, 7.7, 1.0))
  var allocator = Allocator.new([axis(1, 1.0)], fans(3).map(fan => Actuator { ..fan, lag: 2.0 }))
  allocator.set_commands([first, 0.06, 1.0])
  allocator.mark_failed(0)
  allocator.mark_failed(1)
  expect near(allocator.observe_step([measured]), [-4.0], 1e-4)
  expect near(allocator.strengths(), [1.0, 1.0, estimate], 1e-4)
}

test "nothing is forgotten of a suspect while its only axis is passed over" {
  var allocator = Allocator.new([axis(1)], fans(2).map(fan => Actuator { ..fan, lag: 2.0 }))
  for _ in 0..30 { _ = allocator.observe([0.0, 1.0], [10.0]) }
  while allocator.suspects().is_empty() { _ = allocator.observe([0.0, 1.0], [0.0]) }
  before = allocator.suspects()

  allocator.set_commands([1.0, 1.0])
  allocator.mark_failed(0)
  for _ in 0..100 { _ = allocator.observe_step([0.0]) }
  expect allocator.suspects() == before
}

fn is_plainly_gone(suspect: Suspect) -> Bool { suspect.strength + 2.0 * suspect.uncertainty < 0.3 }

test "a standby fan that took the blame isn't plainly gone once the duty fan is found dead" {
  var allocator = Allocator.new([axis(1)], fans(2))
  for _ in 0..30 { _ = allocator.observe([0.8, 0.0], [8.0]) }
  for _ in 0..2 { _ = allocator.observe([0.8, 1.0], [10.0]) }
  strength = allocator.strengths()[1]
  for _ in 0..28 { _ = allocator.observe([0.8, 0.0], [0.0]) }

  [duty, standby] = allocator.suspects()[..] else panic("both should be suspects")
  expect is_plainly_gone(duty) and standby == Suspect { actuator: 1, strength, uncertainty: 0.2 }

  _ = allocator.observe([0.0, 1.0], [10.0])
  expect allocator.suspects().map(suspect => suspect.actuator) == [0]
}

// Each suspect's position, strength and uncertainty, in one list.
fn suspect_figures(allocator: Allocator) -> List<F64> {
  allocator.suspects().flat_map(one => [F64(one.actuator), one.strength, one.uncertainty])
}

test "a suspect that's only coasting counts as unused, and is put back in doubt" {
  coasting = Actuator { effect: [10.0, 0.0], low: 0.0, high: 1.0, lag: 2.0 }
  other = Actuator { effect: [0.0, 10.0], low: 0.0, high: 1.0 }
  var allocator = Allocator.new([axis(1), axis(1)], [coasting, other])
  allocator.reset_strength(0, 0.3)
  allocator.set_commands([1.0, 0.0])
  _ = allocator.observe_step([3.0, 0.0])
  expect near(suspect_figures(allocator), [0.0, 0.3, 0.01], 1e-4)

  expect near(allocator.step([0.0, 10.0], 2.0).commands, [0.0, 1.0], 1e-4)
  expect near(allocator.outputs(), [0.36788, 1.0], 1e-4)
  _ = allocator.observe_step([1.1036, 4.5])
  expect near(suspect_figures(allocator)[..5], [0.0, 0.3, 0.2, 1.0, 0.4514], 1e-4)
}
