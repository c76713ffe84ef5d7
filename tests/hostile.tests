// Drives an allocator through odd sequences of calls, looking for a NaN or a request unsolved.

import effort { Actuator, Allocator, Axis, Learning }
import math
import random
import ./rigs { allocate_faint, deliver, thruster, wild, without_strays }

fn wild_actuators(edit rng: random.Rng, axes: Size, decades: F64) -> List<Actuator> {
  // The travels are as far apart as the effects, in a unit that keeps them under 1e9.
  unit = (10.0).pow(min(8.999 - min(decades, 30.0), 0.0))
  List.filled_by(1 + rng.below(10), _ => Actuator {
    effect: List.filled_by(axes, _ => wild(edit rng, decades)),
    low: -unit * wild(edit rng, decades).abs(),
    high: unit * wild(edit rng, decades).abs(),
  })
}

fn exercise(edit rng: random.Rng, decades: F64) {
  axes = List.filled_by(1 + rng.below(6), _ => {
    weight = wild(edit rng, decades).abs()
    Axis {
      priority: rng.below(3),
      noise: wild(edit rng, decades).abs(),
      weight: if weight > 0.0 { weight } else { 1.0 },
    }
  })

  actuators = wild_actuators(edit rng, axes.size, decades)
  var allocator = Allocator.new(axes, actuators, Learning { drift: [0.0, 0.05, 0.2][rng.below(3)] })
  var truth = List.filled(actuators.size, 1.0)
  for _ in 0..60 {
    chosen = rng.below(actuators.size)
    match rng.below(12) {
      0 => allocator.mark_failed(chosen)
      1 => allocator.mark_working(chosen)
      2 => allocator.reset_strength(chosen, F64(rng.below(3)))
      3 => truth[chosen] = rng.float()
      else => {}
    }

    answer = allocator.allocate(List.filled_by(axes.size, _ => wild(edit rng, decades)))
    expect answer.unmet.all(value => value.is_finite())
    expect answer.suspects.all(suspect => 0.0 <= suspect.uncertainty <= 0.2 + 1e-9)

    var measured = deliver(actuators, truth, answer.commands).map(value => value.clamp(-1e30, 1e30))
    if rng.chance(0.2) { measured[rng.below(axes.size)] = wild(edit rng, decades) }
    _ = allocator.observe(answer.commands, measured)
  }
}

test "numbers of every allowed size get an answer" (seed: u32) {
  var rng = random.new(seed)
  for decades in [0.0, 2.0, 8.0, 30.0, 160.0, 324.0] { exercise(edit rng, decades) }
}

fn reach(actuators: [Actuator], at: Int) -> F64 {
  math.sum_of(actuators, one => one.effect[at].abs() * (one.high - one.low))
}

test "what can be delivered is, when influences on an axis are up to 1e8 apart" {
  var rng = random.new(1)
  for _ in 0..5000 {
    axes = List.filled_by(1 + rng.below(6), _ => Axis { priority: rng.below(3), noise: 0.1 })
    actuators = wild_actuators(edit rng, axes.size, 2.0)
    (counted, sound) = (without_strays(actuators), actuators.map(_ => 1.0))
    commands = actuators.map(one => [one.low, one.high, (one.low + one.high) / 2.0][rng.below(3)])
    request = deliver(counted, sound, commands)
    answer = Allocator.new(axes, actuators).allocate(request)
    for at, delivered in deliver(counted, sound, answer.commands) {
      expect (request[at] - delivered).abs() <= 1e-7 * reach(counted, at)
    }
  }
}

// About half of the effects are faint, so the axes hang together by chains of them.
fn faint_actuators(edit rng: random.Rng, axes: Size) -> List<Actuator> {
  faint = (10.0).powi(-3 - rng.below(9))
  List.filled_by(1 + rng.below(8), _ => thruster(List.filled_by(axes, _ => {
    [0.0, faint, faint, 1.0, rng.float()][rng.below(5)].copysign(rng.normal())
  })))
}

test "the highest axes get whatever can be delivered of them, however uneven the rig" (seed: u32) {
  set_time_limit(120s)
  var rng = random.new(seed)
  for _ in 0..200 {
    axes = List.filled_by(1 + rng.below(6), _ => Axis { priority: rng.below(4), noise: 0.1 })
    is_faint = rng.chance(0.5)
    actuators = if is_faint {
      faint_actuators(edit rng, axes.size)
    } else {
      wild_actuators(edit rng, axes.size, 14.0 * rng.float())
    }

    // Faint effects are tried both where they count, and where they may be stray.
    do_all_count = is_faint and rng.chance(0.7)
    counted = if do_all_count { copy actuators } else { without_strays(actuators) }

    // The axes below `lowest` ask for anything at all.
    (lowest, sound) = (rng.below(3), actuators.map(_ => 1.0))
    commands = actuators.map(one => [one.low, one.high, 0.0, one.high / 2.0][rng.below(4)])
    var request = deliver(counted, sound, commands)
    for at, one in axes {
      if one.priority < lowest { request[at] = wild(edit rng, 4.0) }
    }

    answer = if do_all_count {
      allocate_faint(axes, actuators, request)
    } else {
      Allocator.new(axes, actuators).allocate(request)
    }

    for at, delivered in deliver(counted, sound, answer.commands) {
      if axes[at].priority >= lowest {
        expect (request[at] - delivered).abs() <= 1e-8 * reach(counted, at)
      }
    }
  }
}

test "the largest numbers don't overflow" {
  huge = Axis { priority: 0, noise: each(0.0, 1e30), weight: 1e30 }
  giant = Actuator { effect: [1e30, -1e30], low: 0.0, high: 999_999_999.0 }
  far = Actuator { ..giant, low: -1e30, high: -1e30, neutral: -1e30 }
  var allocator = Allocator.new([huge, huge], [giant, giant, far])
  for _ in 0..50 {
    expect allocator.allocate([1e30, -1e30]).unmet.all(value => value.is_finite())
    _ = allocator.observe([giant.high, giant.high, far.high], [-1e30, 1e30])
  }

  expect allocator.suspects().size == 2
}
