// A sound actuator mustn't look dead because of another's failure, or it would be switched off.

import effort { Actuator, Allocator }
import math
import ./near { near }
import ./rigs { axis, fans }

// Two fans with a lag of 2 have run for 1000 steps when the first is marked. It either stops dead
// or coasts. Returns the second's estimate at the mark, and after each of 1000 more steps.
fn estimates_after_mark(coasts: Bool, second_dies_at: Int = 1000) -> List<F64> {
  var allocator = Allocator.new([axis(1)], fans(2).map(fan => Actuator { ..fan, lag: 2.0 }))
  var flows = [0.0, 0.0], estimates = List<F64>()
  for since_mark in -1000..1000 {
    if since_mark == 0 { allocator.mark_failed(0) }
    for i, command in allocator.step([16.0], 0.02).commands {
      flows[i] += (1.0 - (-0.01).exp()) * (10.0 * command - flows[i])
    }

    if since_mark >= 0 and not coasts { flows[0] = 0.0 }
    if since_mark >= second_dies_at { flows[1] = 0.0 }
    _ = allocator.observe_step([math.sum(flows)])
    expect allocator.suspects().is_empty() == (allocator.strengths()[1] >= 0.5)
    if since_mark >= -1 { estimates.push(allocator.strengths()[1]) }
  }

  estimates
}

test "marking a fan that has seized doesn't make the other look dead" {
  estimates = estimates_after_mark(coasts: false)
  expect estimates.all(estimate => 0.98 <= estimate <= 1.02)
  expect estimates[..=400].all(estimate => estimate == estimates[0])
}

test "marking a fan that coasts leaves the other's estimate at 1" {
  expect near(estimates_after_mark(coasts: true), List.filled(1001, 1.0))
}

test "a second failure is found once the marked fan has run down" {
  estimates = estimates_after_mark(coasts: false, second_dies_at: 100)
  expect estimates[..=400].all(estimate => estimate >= 0.5) and estimates[500] < 0.5
}
