// Drives an allocator through odd sequences of calls, looking for a NaN or a request unsolved.

import effort { Actuator, Allocation, Allocator, Axis, Learning }
import math
import random
import ./rigs {
  allocate_faint, deliver, random_between, thruster, time_to_move, travel, wild, with_rates,
  without_strays,
}

fn wild_actuators(edit rng: random.Rng, axes: Size, decades: F64) -> List<Actuator> {
  // The travels are as far apart as the effects, in a unit that keeps them under 1e9.
  unit = (10.0).pow(min(8.999 - min(decades, 30.0), 0.0))
  List.filled_by(1 + rng.below(10), _ => Actuator {
    effect: List.filled_by(axes, _ => wild(edit rng, decades)),
    low: -unit * wild(edit rng, decades).abs(),
    high: unit * wild(edit rng, decades).abs(),
  })
}

fn wild_axes(edit rng: random.Rng, decades: F64) -> List<Axis> {
  List.filled_by(1 + rng.below(6), _ => {
    weight = wild(edit rng, decades).abs()
    Axis {
      priority: rng.below(3),
      noise: wild(edit rng, decades).abs(),
      weight: if weight > 0.0 { weight } else { 1.0 },
    }
  })
}

fn hold_or_release(edit rng: random.Rng, edit allocator: Allocator) {
  chosen = rng.below(allocator.actuators().size)
  Actuator { low, high, .. } = allocator.actuators()[chosen]
  if rng.chance(0.6) { return allocator.release(chosen) }
  allocator.hold(chosen, random_between(edit rng, low, high))
}

fn exercise(edit rng: random.Rng, decades: F64, has_holds: Bool) {
  axes = wild_axes(edit rng, decades)
  actuators = wild_actuators(edit rng, axes.size, decades)
  var allocator = Allocator.new(axes, actuators, Learning { drift: [0.0, 0.05, 0.2][rng.below(3)] })
  var truth = List.filled(actuators.size, 1.0)
  for _ in 0..60 {
    chosen = rng.below(actuators.size)
    match rng.below(12) {
      0 => allocator.mark_failed(chosen)
      1 => allocator.mark_working(chosen)
      2 => allocator.reset_strength(chosen, F64(rng.below(3)))
      3 => truth[chosen] = rng.float()
      else => {}
    }

    if has_holds { hold_or_release(edit rng, edit allocator) }
    answer = allocator.allocate(List.filled_by(axes.size, _ => wild(edit rng, decades)))
    expect answer.unmet.all(value => value.is_finite())
    expect answer.suspects.all(suspect => 0.0 <= suspect.uncertainty <= 0.2 + 1e-9)

    var measured = deliver(actuators, truth, answer.commands).map(value => value.clamp(-1e30, 1e30))
    if rng.chance(0.2) { measured[rng.below(axes.size)] = wild(edit rng, decades) }
    _ = allocator.observe(answer.commands, measured)
  }
}

test "numbers of every allowed size get an answer" (seed: u32) {
  set_time_limit(120s)
  var rng = random.new(seed)
  has_holds = each(false, true)
  for decades in [0.0, 2.0, 8.0, 30.0, 160.0, 324.0] { exercise(edit rng, decades, has_holds) }
}

// A rate or a time, or else none.
fn wild_positive(edit rng: random.Rng, decades: F64) -> F64? {
  value = wild(edit rng, decades).abs()
  if value > 0.0 { value } else { none }
}

fn exercise_steps(edit rng: random.Rng, decades: F64, has_holds: Bool) {
  (axes, has_rates) = (wild_axes(edit rng, decades), rng.chance(0.7))
  var actuators = wild_actuators(edit rng, axes.size, decades)
  for edit one in actuators {
    one.lag = wild(edit rng, decades).abs()
    if has_rates {
      one = with_rates(one, wild_positive(edit rng, decades), wild_positive(edit rng, decades))
    }
  }

  var allocator = Allocator.new(axes, actuators)
  for _ in 0..20 {
    chosen = rng.below(actuators.size)
    match rng.below(8) {
      0 => allocator.mark_failed(chosen)
      1 => allocator.mark_working(chosen)
      2 => allocator.reset_strength(chosen, F64(rng.below(3)))
      3 => allocator.set_commands(actuators.map(one => random_between(edit rng, one.low, one.high)))
      else => {}
    }

    if has_holds { hold_or_release(edit rng, edit allocator) }
    request = axes.map(_ => wild(edit rng, decades))
    (last, seconds) = (copy allocator.last_commands(), wild_positive(edit rng, decades) else 1.0)
    answer = allocator.step(request, seconds)
    expect answer.unmet.all(value => value.is_finite())
    if not has_rates { expect answer == allocator.allocate(request) }
    expect allocator.observe_step(axes.map(_ => wild(edit rng, decades)))
      .all(value => value.is_finite())

    for i, one in actuators {
      if allocator.is_failed(i) { continue }

      // A command may have been rounded to the next float.
      unrounded = answer.commands[i].nextafter(last[i])
      expect time_to_move(one, last[i], unrounded) <= seconds * (1.0 + 1e-14)
    }
  }
}

test "steps keep to rates of every allowed size, and without rates are ordinary" (seed: u32) {
  set_time_limit(120s)
  var rng = random.new(seed)
  has_holds = each(false, true)
  for decades in [0.0, 2.0, 8.0, 30.0, 160.0, 324.0] {
    exercise_steps(edit rng, decades, has_holds)
  }
}

fn axis_range(actuators: [Actuator], at: Int) -> F64 {
  math.sum_of(actuators, one => one.effect[at].abs() * (one.high - one.low))
}

test "what can be delivered is, when influences on an axis are up to 1e8 apart" {
  var rng = random.new(1)
  for _ in 0..5000 {
    axes = List.filled_by(1 + rng.below(6), _ => Axis { priority: rng.below(3), noise: 0.1 })
    actuators = wild_actuators(edit rng, axes.size, 2.0)
    (counted, sound) = (without_strays(actuators), actuators.map(_ => 1.0))
    commands = actuators.map(one => [one.low, one.high, (one.low + one.high) / 2.0][rng.below(3)])
    request = deliver(counted, sound, commands)
    answer = Allocator.new(axes, actuators).allocate(request)
    for at, delivered in deliver(counted, sound, answer.commands) {
      expect (request[at] - delivered).abs() <= 1e-7 * axis_range(counted, at)
    }
  }
}

// About half of the effects are faint, so the axes hang together by chains of them.
fn faint_actuators(edit rng: random.Rng, axes: Size) -> List<Actuator> {
  faint = (10.0).powi(-3 - rng.below(9))
  List.filled_by(1 + rng.below(8), _ => thruster(List.filled_by(axes, _ => {
    [0.0, faint, faint, 1.0, rng.float()][rng.below(5)].copysign(rng.normal())
  })))
}

// Its actuators either have faint effects, or sizes that are up to 1e28 apart.
data Uneven { axes: List<Axis>, actuators: List<Actuator>, is_faint: Bool }

fn random_uneven(edit rng: random.Rng) -> Uneven {
  axes = List.filled_by(1 + rng.below(6), _ => Axis { priority: rng.below(4), noise: 0.1 })
  is_faint = rng.chance(0.5)
  actuators = if is_faint {
    faint_actuators(edit rng, axes.size)
  } else {
    wild_actuators(edit rng, axes.size, 14.0 * rng.float())
  }

  Uneven { axes, actuators, is_faint }
}

// The axes from some priority up ask for what the `possible` commands would deliver, and have to
// get it. Those below ask for anything at all. `counted` has the effects that count.
fn expect_highest_axes_met<E>(
  edit rng: random.Rng,
  axes: [Axis],
  counted: [Actuator],
  possible: [F64],
  answer_to: fn([F64]) -> Allocation fails E,
) {
  (lowest, sound) = (rng.below(3), counted.map(_ => 1.0))
  var request = deliver(counted, sound, possible)
  for at, one in axes {
    if one.priority < lowest { request[at] = wild(edit rng, 4.0) }
  }

  for at, delivered in deliver(counted, sound, answer_to(request).commands) {
    if axes[at].priority >= lowest {
      expect (request[at] - delivered).abs() <= 1e-8 * axis_range(counted, at)
    }
  }
}

test "the highest axes get whatever can be delivered of them, however uneven the rig" (seed: u32) {
  set_time_limit(120s)
  var rng = random.new(seed)
  for _ in 0..200 {
    Uneven { axes, actuators, is_faint } = random_uneven(edit rng)
    possible = actuators.map(one => [one.low, one.high, 0.0, one.high / 2.0][rng.below(4)])

    // Faint effects are tried both where they count, and where they may be stray.
    do_all_count = is_faint and rng.chance(0.7)
    counted = if do_all_count { copy actuators } else { without_strays(actuators) }
    expect_highest_axes_met(edit rng, axes, counted, possible, request => {
      if do_all_count { return allocate_faint(axes, actuators, request) }
      Allocator.new(axes, actuators).allocate(request)
    })
  }
}

test "the highest axes get whatever the rest can make up around held actuators" (seed: u32) {
  set_time_limit(120s)
  var rng = random.new(seed)
  for _ in 0..100 {
    Uneven { axes, actuators, .. } = random_uneven(edit rng)
    var allocator = Allocator.new(axes, actuators)
    possible = actuators.map(one => random_between(edit rng, one.low, one.high))
    for i, command in possible {
      if rng.chance(0.4) { allocator.hold(i, command) }
    }

    counted = without_strays(actuators)
    expect_highest_axes_met(
      edit rng,
      axes,
      counted,
      possible,
      request => allocator.allocate(request),
    )
  }
}

// Returns a command that's at an end of the actuator's reach in a second, or well within it.
fn reachable(edit rng: random.Rng, one: Actuator, from: F64) -> F64 {
  var (within, beyond) = (from, [one.low, one.high][rng.below(2)])
  for _ in 0..60 {
    middle = (within + beyond) / 2.0
    if time_to_move(one, from, middle) <= 1.0 { within = middle } else { beyond = middle }
  }

  random_between(edit rng, min(from, within), max(from, within))
}

test "in a step, the highest axes get whatever is within reach, however uneven the rig" (
  seed: u32,
) {
  set_time_limit(120s)
  var rng = random.new(seed)
  for _ in 0..50 {
    var Uneven { axes, actuators, .. } = random_uneven(edit rng)

    // A reach is as little as 1e-14 of the travel.
    decades = [1.0, 4.0, 14.0][rng.below(3)]
    for edit one in actuators {
      if travel(one) == 0.0 or rng.chance(0.2) { continue }
      rates = List.filled_by(2, _ => travel(one) * (10.0).pow(-decades * rng.float()))
      one = with_rates(one, rates[0], rates[1])
    }

    var allocator = Allocator.new(axes, actuators)
    last = actuators.map(one => [0.0, random_between(edit rng, one.low, one.high)][rng.below(2)])
    allocator.set_commands(last)

    possible = List.filled_by(last.size, i => reachable(edit rng, actuators[i], last[i]))
    counted = without_strays(actuators)
    expect_highest_axes_met(
      edit rng,
      axes,
      counted,
      possible,
      request => allocator.step(request, 1.0),
    )
  }
}

test "the largest numbers don't overflow" {
  huge = Axis { priority: 0, noise: each(0.0, 1e30), weight: 1e30 }
  giant = Actuator { effect: [1e30, -1e30], low: 0.0, high: 999_999_999.0 }
  far = Actuator { ..giant, low: -1e30, high: -1e30, neutral: -1e30 }
  var allocator = Allocator.new([huge, huge], [giant, giant, far])
  for _ in 0..50 {
    expect allocator.allocate([1e30, -1e30]).unmet.all(value => value.is_finite())
    _ = allocator.observe([giant.high, giant.high, far.high], [-1e30, 1e30])
  }

  expect allocator.suspects().size == 2
}
