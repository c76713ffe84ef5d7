// Compares `allocate` and `step` with the exact model, on rigs that have weights, neutrals, uneven
// limits, marks, holds and learned strengths. Where the answer is known without the model, a test
// draws the same cases and uses that.

import effort { Actuator, Axis }
import random
import ./cases { Case, whole }
import ./near { near }
import ./rigs { axis, deliver, random_between, time_to_move, with_random_rates }

fn between(edit rng: random.Rng, low: Int, high: Int) -> F64 {
  F64(low + rng.below(high - low + 1))
}

// Apart from the strengths, its numbers are small and whole, which makes ties, repeated rows and
// answers on a limit common.
fn random_case(edit rng: random.Rng, has_holds: Bool) -> Case {
  axes = List.filled_by(1 + rng.below(5), _ => {
    Axis { priority: rng.below(4), noise: 0.1, weight: between(edit rng, 1, 3) }
  })

  spread = 1 + rng.below(4)
  actuators = List.filled_by(1 + rng.below(6), _ => {
    neutral = between(edit rng, -5, 5)
    Actuator {
      effect: List.filled_by(axes.size, _ => between(edit rng, -spread, spread)),
      low: neutral - between(edit rng, 0, 3),
      high: neutral + between(edit rng, 0, 3),
      neutral,
    }
  })

  max_request = rng.below(12)
  Case {
    axes,
    actuators,
    strengths: actuators.map(
      _ => [0.001, 0.05 * rng.float() + 0.001, 0.5, 1.0, 1.0, 2.0][rng.below(6)]
    ),
    failed: actuators.map(_ => rng.chance(0.2)),
    holds: actuators.map(one => {
      if not has_holds or rng.chance(0.6) { return none }
      some(between(edit rng, whole(one.low), whole(one.high)))
    }),
    request: axes.map(_ => between(edit rng, -max_request, max_request)),
  }
}

test "the commands are the ones that exact arithmetic finds" (seed: u32) {
  set_time_limit(120s)
  var rng = random.new(seed)
  has_holds = each(false, true)
  for _ in 0..10 {
    case = random_case(edit rng, has_holds)
    answer = case.allocator().allocate(case.request)
    best = case.best_commands()
    expect near(answer.commands, best, 1e-7)
    expect near(answer.predicted, deliver(case.actuators, case.strengths, best))

    // Rounding mustn't leave an actuator that has no work just off neutral, where it counts as
    // used.
    for i, actuator in case.actuators {
      if best[i].is_near(actuator.neutral, 1e-15) { expect answer.commands[i] == actuator.neutral }
    }
  }
}

// Tries each whole command within the limits.
fn whole_reach(one: Actuator, from: F64, seconds: F64) -> (F64, F64) {
  commands = List.filled_by(whole(one.high - one.low) + 1, k => one.low + F64(k))
  reached = commands.filter(to => time_to_move(one, from, to) <= seconds)
  (reached[0], reached[reached.size - 1])
}

test "a step's commands are the ones that exact arithmetic finds within reach" (seed: u32) {
  set_time_limit(120s)
  var rng = random.new(seed)
  has_holds = each(false, true)
  for _ in 0..10 {
    var case = random_case(edit rng, has_holds), last = List<F64>()
    rates: List<F64?> = [none, 1.0, 1.0, 2.0]
    for edit one in case.actuators {
      (one.speed_up_rate, one.slow_down_rate) = (rates[rng.below(4)], rates[rng.below(4)])

      // Half a second that's left after slowing down would make a reach that isn't whole.
      offset = whole(between(edit rng, whole(one.low), whole(one.high)) - one.neutral)
      last.push(one.neutral + F64(if one.slow_down_rate == 2.0 { offset / 2 * 2 } else { offset }))
    }

    var allocator = case.allocator()
    allocator.set_commands(last)
    seconds = [1.0, 1.0, 2.0][rng.below(3)]
    reaches = List.filled_by(last.size, i => whole_reach(case.actuators[i], last[i], seconds))
    best = case.best_within(reaches)
    commands = allocator.step(case.request, seconds).commands
    expect near(commands, best, 1e-7)
    for i, actuator in case.actuators {
      if best[i].is_near(actuator.neutral, 1e-15) { expect commands[i] == actuator.neutral }
    }
  }
}

test "a step that's repeated arrives at the ordinary commands, and stays there" (seed: u32) {
  set_time_limit(120s)
  var rng = random.new(seed)
  has_holds = each(false, true)
  var case = random_case(edit rng, has_holds)
  case.actuators = case.actuators.map(one => with_random_rates(edit rng, one))
  var allocator = case.allocator(probing: rng.chance(0.5))
  allocator.set_commands(case.actuators.map(one => random_between(edit rng, one.low, one.high)))

  // This sets the probing going, and changes no estimate.
  for _ in 0..rng.below(20) {
    _ = allocator.observe(case.actuators.map(one => one.neutral), case.axes.map(_ => 0.0))
  }

  ordinary = allocator.allocate(case.request).commands
  var steps = 1
  while not near(allocator.step(case.request, 1.0).commands, ordinary, 1e-7) {
    steps += 1
    expect steps < 200
  }

  for _ in 0..5 {
    expect near(allocator.step(case.request, 1.0).commands, ordinary, 1e-7)
  }
}

test "while it learns and probes, each axis gets what exact arithmetic gives it" (seed: u32) {
  set_time_limit(120s)
  var rng = random.new(seed)
  has_holds = each(false, true)
  var case = random_case(edit rng, has_holds)
  var allocator = case.allocator(probing: true)
  truth = case.actuators.map(_ => [0.0, rng.float(), 1.0][rng.below(3)])
  for _ in 0..4 {
    for _ in 0..15 {
      commands = allocator.allocate(case.axes.map(_ => 4.0 * rng.normal())).commands
      _ = allocator.observe(commands, deliver(case.actuators, truth, commands))
    }

    case.strengths = allocator.strengths()
    answer = allocator.allocate(case.request)
    best = deliver(case.actuators, case.strengths, case.best_commands())
    expect near(deliver(case.actuators, case.strengths, answer.commands), best)
    expect near(answer.unmet, List.filled_by(best.size, at => case.request[at] - best[at]))
  }
}

test "rounding error in place of an effect of 0 changes no command" (seed: u32) {
  set_time_limit(120s)
  var rng = random.new(seed)
  has_holds = each(false, true)
  for _ in 0..10 {
    case = random_case(edit rng, has_holds)
    var dusty = copy case
    for at in 0..case.axes.size {
      // It takes a real effect on the axis to show that another is rounding error.
      if case.actuators.all(one => one.effect[at] == 0.0 or one.low == one.high) { continue }
      for edit one in dusty.actuators {
        if one.effect[at] == 0.0 {
          one.effect[at] = (10.0).powi(-13 - rng.below(5)) * rng.normal()
        }
      }
    }

    answer = dusty.allocator().allocate(case.request)
    expect near(answer.commands, case.best_commands(), 1e-7)
  }
}

// Returns 2^k for k from -bits to 80, which keeps a case's numbers under 1e30.
fn random_scale(edit rng: random.Rng, bits: Int) -> F64 { (1.0).ldexp(80 - rng.below(bits + 81)) }

test "the commands are the same whatever the size of each priority's units and weights" (
  seed: u32,
) {
  set_time_limit(120s)
  var rng = random.new(seed)
  has_holds = each(false, true)
  for _ in 0..10 {
    case = random_case(edit rng, has_holds)
    var scaled = copy case
    for priority in 0..4 {
      (unit, weight) = (random_scale(edit rng, 950), random_scale(edit rng, 1070))
      for at, one in case.axes {
        if one.priority != priority { continue }
        scaled.axes[at].weight *= weight
        scaled.request[at] *= unit
        for edit actuator in scaled.actuators { actuator.effect[at] *= unit }
      }
    }

    answer = scaled.allocator().allocate(scaled.request)
    expect near(answer.commands, case.best_commands(), 1e-7)
  }
}

test "whatever can be met is met, however far apart the sizes within a priority" (seed: u32) {
  var rng = random.new(seed)
  has_holds = each(false, true)
  for _ in 0..20 {
    var case = random_case(edit rng, has_holds)
    possible = List.filled_by(case.actuators.size, i => {
      Actuator { low, high, neutral, .. } = case.actuators[i]
      if case.failed[i] { return neutral }
      case.holds[i] else [low, high, (low + high) / 2.0][rng.below(3)]
    })

    plain = copy case.actuators
    wanted = deliver(plain, case.strengths, possible)
    for at in 0..case.axes.size {
      unit = random_scale(edit rng, 950)
      case.request[at] = wanted[at] * unit
      for edit actuator in case.actuators { actuator.effect[at] *= unit }
    }

    commands = case.allocator(probing: true).allocate(case.request).commands
    expect near(deliver(plain, case.strengths, commands), wanted, 1e-7)
  }
}

test "two axes that only a nearly dead actuator tells apart are served precisely" (seed: u32) {
  set_time_limit(120s)
  var rng = random.new(seed)
  for _ in 0..10 {
    // The last axis differs from the first in actuator 0 alone, which so has to stay at neutral.
    actuators = List.filled_by(4 + rng.below(2), i => {
      (top, middle) = (between(edit rng, -2, 2), between(edit rng, -2, 2))
      Actuator { effect: [top, middle, if i == 0 { top + 1.0 } else { top }], low: -3.0, high: 3.0 }
    })

    wanted = between(edit rng, -2, 2)
    strengths = List.filled_by(actuators.size, i => if i < 2 { 0.001 } else { 0.5 + rng.float() })
    request = [wanted, between(edit rng, -1, 1), wanted]
    case = Case([axis(3), axis(2), axis(1)], actuators, strengths, request)
    answer = case.allocator().allocate(case.request)
    expect near(answer.commands[..1], case.best_commands()[..1], 1e-10)
  }
}
