// An effect that's under 1e-6 of the strongest actuator's on its axis has no say in the commands.

import effort { Actuator, Allocator }
import math
import random
import ./near { near }
import ./rigs {
  axis, random_between, stray_below, thruster, wild, with_random_rates, without_strays,
}

// Heave is the first axis, and outranks surge.
fn diver(thrusters: [Actuator]) -> Allocator { Allocator.new([axis(2), axis(1)], thrusters) }

// One thruster for each axis. The one for surge also has the given effect on heave.
fn pair(on_heave: F64) -> Allocator { diver([thruster([40.0, 0.0]), thruster([on_heave, 40.0])]) }

test "an effect that is only rounding error doesn't draw an actuator from its work" {
  sideways = thruster([(math.pi / 2.0).cos(), 1.0])
  allocator = Allocator.new([axis(2), axis(1)], [thruster([1.0, 0.0]), sideways])
  expect near(allocator.allocate([5.0, -0.5]).commands, [1.0, -0.5])
}

test "single-precision rounding doesn't cost a vehicle its surge when heave can't be met" {
  vertical = List.filled(4, thruster([40.0, 0.0]))
  horizontal = [28.0, 28.0, -28.0, -28.0].map(surge => thruster([-1.75e-6, surge]))
  vehicle = diver(vertical + horizontal)
  expect near(vehicle.allocate([150.0, 20.0]).predicted, [150.0, 20.0])
  expect near(vehicle.allocate([170.0, 20.0]).predicted, [160.0, 20.0])
}

test "a stray effect doesn't take a thruster from its work, even once the real one is marked" {
  var allocator = pair(-1.75e-6)
  expect near(allocator.allocate([50.0, 20.0]).commands, [1.0, 0.5])

  allocator.mark_failed(0)
  expect near(allocator.allocate([5.0, 20.0]).commands, [0.0, 0.5])
}

test "what a stray effect delivers isn't made up for, but it's predicted and shown as unmet" {
  var allocator = pair(-1.75e-6)
  answer = allocator.allocate([20.0, 20.0])
  expect near(answer.commands, [0.5, 0.5], 1e-12)
  expect near(answer.predicted, [19.999999125, 20.0], 1e-12)
  expect near(answer.unmet, [8.75e-7, 0.0], 1e-12)
  expect near(allocator.observe(answer.commands, [20.0, 20.0]), [8.75e-7, 0.0], 1e-12)
}

test "an effect is stray only if it's under 1e-6 of the strongest" {
  expect near(pair(3.9e-5).allocate([50.0, -20.0]).commands, [1.0, -0.5])
  expect near(pair(each(4e-5, 4.1e-5)).allocate([50.0, -20.0]).commands, [1.0, 1.0])
}

test "an effect that a long travel makes up for isn't stray" {
  long = Actuator { effect: [2e-5], low: -1e6, high: 1e6 }
  answer = Allocator.new([axis(1)], [thruster([40.0]), long]).allocate([50.0])
  expect near(answer.commands, [1.0, 500_000.0], 1e-6) and near(answer.unmet, [0.0])
}

test "the strongest actuator is the one with the greatest influence, not the greatest effect" {
  short = Actuator { effect: [50.0, 0.0], low: -0.01, high: 0.01 }
  allocator = diver([thruster([40.0, 0.0]), short, thruster([2e-6, 40.0])])
  expect near(allocator.allocate([50.0, -20.0]).commands, [1.0, 0.01, -0.5])
}

test "of two actuators with the same influence, the first is the strongest" {
  (plain, long) = (thruster([40.0, 0.0]), Actuator { effect: [5.0, 0.0], low: -8.0, high: 8.0 })
  faint = thruster([2e-5, 40.0])
  expect near(diver([plain, long, faint]).allocate([99.0, -20.0]).commands, [1.0, 8.0, -0.5])
  expect near(diver([long, plain, faint]).allocate([99.0, -20.0]).commands, [8.0, 1.0, 1.0])
}

// Some effects are 0, and some actuators are one-way or can't move.
fn uneven_actuators(edit rng: random.Rng, axes: Size, decades: F64) -> List<Actuator> {
  List.filled_by(2 + rng.below(7), _ => {
    neutral = F64(rng.below(3))
    Actuator {
      effect: List.filled_by(axes, _ => if rng.chance(0.3) {
        0.0
      } else {
        wild(edit rng, decades)
      }),
      low: neutral - wild(edit rng, decades).abs(),
      high: neutral + wild(edit rng, decades).abs(),
      neutral,
    }
  })
}

test "stray effects in place of zeros change no command, whatever is weak or marked" (seed: u32) {
  set_time_limit(120s)
  var rng = random.new(seed)
  has_holds = each(false, true)
  for _ in 0..10 {
    decades = 8.0 * rng.float()
    axes = List.filled_by(1 + rng.below(5), _ => axis(rng.below(4)))
    actuators =
      uneven_actuators(edit rng, axes.size, decades).map(one => with_random_rates(edit rng, one))
    var with_strays = copy actuators
    for i, one in actuators {
      for at, effect in one.effect {
        if effect != 0.0 { continue }
        size = [0.999, rng.float(), 1e-9][rng.below(3)] * stray_below(actuators, i, at)
        with_strays[i].effect[at] = size.copysign(rng.normal())
      }
    }

    var clean = Allocator.new(axes, actuators), dusty = Allocator.new(axes, with_strays)
    for _ in 0..5 {
      (chosen, strength) = (rng.below(actuators.size), [0.0, 2.0 * rng.float()][rng.below(2)])
      if rng.chance(0.5) {
        clean.mark_failed(chosen)
        dusty.mark_failed(chosen)
      } else {
        clean.reset_strength(chosen, strength)
        dusty.reset_strength(chosen, strength)
      }

      if has_holds {
        held = rng.below(actuators.size)
        command = random_between(edit rng, actuators[held].low, actuators[held].high)
        clean.hold(held, command)
        dusty.hold(held, command)
      }

      // This moves the probing on, and changes no estimate.
      (idle, silence) = (actuators.map(one => one.neutral), axes.map(_ => 0.0))
      _ = clean.observe(idle, silence)
      _ = dusty.observe(idle, silence)

      request = axes.map(_ => wild(edit rng, 2.0 * decades + 1.0))
      expect dusty.allocate(request).commands == clean.allocate(request).commands
      expect dusty.step(request, 1.0).commands == clean.step(request, 1.0).commands
    }
  }
}

test "a request that's out of reach uses every actuator whose effect isn't stray" (seed: u32) {
  var rng = random.new(seed)
  for _ in 0..20 {
    // The last actuator's effect is just to one side of the cutoff.
    var actuators = uneven_actuators(edit rng, 1, 1.0)
    (last, limit) = (actuators.size, (10.0).pow(4.0 * rng.float() - 2.0))
    actuators.push(Actuator { effect: [0.0], low: -limit, high: limit })
    actuators[last].effect[0] = [0.999, 1.001][rng.below(2)] * stray_below(actuators, last, 0)

    var allocator = Allocator.new([axis(1)], actuators)
    marked = rng.below(last)
    allocator.mark_failed(marked)
    commands = allocator.allocate([1e6]).commands
    for i, one in without_strays(actuators) {
      effect = if i == marked { 0.0 } else { one.effect[0] }
      expect commands[i]
        == if effect > 0.0 { one.high } else if effect < 0.0 { one.low } else { one.neutral }
    }
  }
}
