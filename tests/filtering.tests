// Compares what an allocator learns with a plain Schmidt-Kalman filter, in its textbook form. The
// two share no code, and no constants.

import effort { Actuator, Allocator, Axis, Learning, Suspect }
import math
import random
import ./near { near }
import ./rigs { axis, deliver, random_actuators, travel, with_random_rates }

type Matrix = List<List<F64>>

fn matrix(size: Size, entry: fn(Int, Int) -> F64) -> Matrix {
  List.filled_by(size, i => List.filled_by(size, j => entry(i, j)))
}

// Returns A P Aᵀ + Q.
fn propagate(a: Matrix, p: Matrix, q: Matrix) -> Matrix {
  matrix(p.size, (i, j) => math.dot(a[i], p.map(row => math.dot(row, a[j]))) + q[i][j])
}

type Filter {
  axes: List<Axis>,
  actuators: List<Actuator>,
  drift: F64,
  suspect_below: F64,
  failed: List<Bool>,
  strengths: List<F64>,
  covariance: Matrix,
  // For each actuator, running means of the surprises along its effect and of their squares, in
  // standard deviations.
  means: List<F64>,
  squares: List<F64>,
}

fn Filter.new(axes: [Axis], actuators: [Actuator], learning: Learning) -> Filter {
  Filter {
    axes,
    actuators,
    drift: learning.drift,
    suspect_below: learning.suspect_below,
    failed: actuators.map(_ => false),
    strengths: actuators.map(_ => 1.0),
    covariance: matrix(actuators.size, (i, j) => if i == j { 0.04 } else { 0.0 }),
    means: actuators.map(_ => 0.0),
    squares: actuators.map(_ => 1.0),
  }
}

fn Filter.reported(self) -> List<F64> { @strengths.map(strength => max(strength, 0.001)) }

fn Filter.reset(edit self, actuator: Int, strength: F64) {
  @strengths[actuator] = strength
  for i in 0..@strengths.size {
    @covariance[i][actuator] = 0.0
    @covariance[actuator][i] = 0.0
  }

  @covariance[actuator][actuator] = 0.04
}

// Lets each strength drift, by a variance that's in proportion to its effort.
fn Filter.let_drift(edit self, efforts: [F64]) {
  added = efforts.map(effort => @drift * @drift * effort)
  decay = matrix(efforts.size, (i, j) => if i == j {
    max(1.0 - added[i] / 0.04, 0.0).sqrt()
  } else {
    0.0
  })

  noise = matrix(efforts.size, (i, j) => if i == j { added[i] } else { 0.0 })
  @covariance = propagate(decay, @covariance, noise)
}

// Returns the surprise and each actuator's contribution, in standard deviations.
fn Filter.measure(
  edit self,
  at: Int,
  offsets: [F64],
  efforts: [F64],
  measured: F64,
) -> (F64, List<F64>) {
  n = offsets.size
  h = List.filled_by(n, i => @actuators[i].effect[at] * offsets[i])
  links = @covariance.map(row => math.dot(row, h))
  surprise = measured - math.dot(h, @strengths)
  expected = math.dot(h, links) + @axes[at].noise.powi(2) + 1e-8 * math.dot(h, h)

  // A measurement that's over 3 deviations off is taken to be so noisy that it's just 3 off.
  variance = max(expected, surprise * surprise / 9.0)
  gains = List.filled_by(n, i => if efforts[i] == 0.0 { 0.0 } else { links[i] / variance })
  for i, gain in gains {
    @strengths[i] = (@strengths[i] + gain * surprise).clamp(-0.1, 2.0)
  }

  // Joseph's form holds for any gains, including those that were set to 0.
  kept = matrix(n, (i, j) => F64(Int(i == j)) - gains[i] * h[j])
  noise = matrix(n, (i, j) => gains[i] * gains[j] * (variance - math.dot(h, links)))
  @covariance = propagate(kept, @covariance, noise)

  (surprise / expected.sqrt(), h.map(value => value / expected.sqrt()))
}

// Says whether an axis is clear of marked actuators that are running down.
fn Filter.is_clear(self, at: Int, offsets: [F64]) -> Bool {
  for i, one in @actuators {
    if not @failed[i] or one.lag == 0.0 or offsets[i].abs() / travel(one) <= 1e-4 { continue }
    if (@reported()[i] * one.effect[at] * offsets[i]).abs() > @axes[at].noise { return false }
  }

  true
}

fn Filter.observe(edit self, commands: [F64], outputs: [F64], measured: [F64], is_step: Bool) {
  offsets = List.filled_by(commands.size, i => outputs[i] - @actuators[i].neutral)
  efforts = List.filled_by(commands.size, i => {
    Actuator { low, high, neutral, .. } = @actuators[i]
    if @failed[i] or commands[i] == neutral {
      0.0
    } else {
      offsets[i].abs() / max(high - neutral, neutral - low)
    }
  })

  heard =
    List.filled_by(measured.size, at => at).filter(at => not is_step or @is_clear(at, offsets))
  @let_drift(List.filled_by(efforts.size, i => {
    if heard.all(at => @actuators[i].effect[at] == 0.0) { return 0.0 }
    if @means[i].abs() > 0.7 or @squares[i] > 2.5 { efforts[i] } else { 0.0 }
  }))

  before = @reported()
  var fits = List<(F64, List<F64>)>()
  for at in heard { fits.push(@measure(at, offsets, efforts, measured[at])) }

  for i, effort in efforts {
    direction = fits.map(fit => fit.1[i])
    length = math.dot(direction, direction).sqrt()
    if effort == 0.0 or length == 0.0 { continue }
    along = (math.dot(direction, fits.map(fit => fit.0)) / length).clamp(-3.0, 3.0)
    share = 0.05 * min(length, 1.0).powi(2)
    @means[i] = (1.0 - share) * @means[i] + share * along
    @squares[i] = (1.0 - share) * @squares[i] + share * along * along
  }

  // A new suspect puts the unused ones in doubt.
  suspects = List
    .filled_by(before.size, i => i)
    .filter(i => not @failed[i] and @reported()[i] < @suspect_below)
  if suspects.all(i => before[i] < @suspect_below) { return }
  for i in suspects {
    if commands[i] == @actuators[i].neutral { @reset(i, @strengths[i]) }
  }
}

fn random_command(edit rng: random.Rng, actuator: Actuator) -> F64 {
  if rng.chance(0.3) { return actuator.neutral }
  actuator.low + 0.999 * rng.float() * (actuator.high - actuator.low)
}

fn expect_same_learning(seed: u32, uses_steps: Bool, suspect_below: F64) {
  var rng = random.new(seed)
  axes = List.filled_by(1 + rng.below(3), _ => axis(rng.below(2), 0.05 + rng.float()))
  var actuators = random_actuators(edit rng, axes.size, 1 + rng.below(5))
  if uses_steps {
    for edit one in actuators {
      one = Actuator { ..with_random_rates(edit rng, one), lag: [0.0, 0.3, 3.0][rng.below(3)] }
    }
  }

  learning = Learning { drift: [0.0, 0.01, 0.05, 0.15][rng.below(4)], suspect_below }
  var allocator = Allocator.new(axes, actuators, learning)
  var filter = Filter.new(axes, actuators, learning)
  var truth = actuators.map(_ => rng.float()), outputs = actuators.map(one => one.neutral)

  for _ in 0..100 {
    chosen = rng.below(actuators.size)
    match rng.below(20) {
      0 => {
        allocator.mark_failed(chosen)
        filter.failed[chosen] = true
      }
      1 | 2 => {
        allocator.mark_working(chosen)
        filter.failed[chosen] = false
      }
      3 => {
        strength = 2.0 * rng.float()
        allocator.reset_strength(chosen, strength)
        filter.reset(chosen, strength)
      }
      4 | 5 => truth[chosen] = [0.0, rng.float(), 3.0][rng.below(3)]
      // The filter knows nothing of holds, since they make no difference to learning.
      6 => allocator.hold(chosen, random_command(edit rng, actuators[chosen]))
      7 | 8 => allocator.release(chosen)
      else => {}
    }

    var commands = actuators.map(actuator => random_command(edit rng, actuator))
    if uses_steps {
      seconds = 0.1 + rng.float()
      commands = allocator.step(deliver(actuators, filter.reported(), commands), seconds).commands
      for i, one in actuators {
        outputs[i] += (1.0 - (-seconds / one.lag).exp()) * (commands[i] - outputs[i])
      }

      expect near(allocator.outputs(), outputs, 1e-12)
    } else {
      outputs = copy commands
    }

    var measured = deliver(actuators, truth, outputs)
    for at, one in axes { measured[at] += one.noise * rng.normal() }

    predicted = deliver(actuators, filter.reported(), outputs)
    surprises = List.filled_by(axes.size, at => measured[at] - predicted[at])
    returned = if uses_steps {
      allocator.observe_step(measured)
    } else {
      allocator.observe(commands, measured)
    }

    expect near(returned, surprises, 1e-6)

    filter.observe(commands, outputs, measured, uses_steps)
    expect near(allocator.strengths(), filter.reported(), 1e-7)
    for Suspect { actuator, uncertainty, .. } in allocator.suspects() {
      expect uncertainty.is_near(filter.covariance[actuator][actuator].sqrt(), 1e-7)
    }
  }
}

test "an allocator learns what a plain filter does" (seed: u32) {
  expect_same_learning(seed, false, each(1.0, 0.5))
}

test "from steps with lags, it learns what a plain filter does from the outputs" (seed: u32) {
  set_time_limit(120s)
  expect_same_learning(seed, true, each(1.0, 0.5))
}
