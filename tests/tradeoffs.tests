// An axis should only go without, and an actuator only work harder, where something gains by it.
// Rounding is likeliest to hide that on rigs whose sizes differ, and whose actuators are alike.

import effort { Actuator, Allocator, Axis }
import math
import random
import ./cases { Case }
import ./near { near }
import ./rigs { axis, deliver, fan, thruster, with_rates }

// Eight rotors in counter-rotating pairs, for lift, roll, pitch and yaw.
fn aircraft(lift: F64 = 400.0, roll: F64 = 80.0, pitch: F64 = 4.0) -> List<Actuator> {
  [(1.0, 1.0), (-1.0, 1.0), (-1.0, -1.0), (1.0, -1.0)].flat_map(((side, end)) => {
    [0.3, -0.3].map(yaw => fan([lift, side * roll, end * pitch, yaw]))
  })
}

// With no rates, a step has to give the same commands.
fn expect_answer(take allocator: Allocator, request: [F64], commands: [F64], unmet: [F64]) {
  answer = allocator.allocate(request)
  expect near(answer.commands, commands, 1e-4) and near(answer.unmet, unmet, 1e-4)
  expect allocator.step(request, 1.0) == answer
}

test "a lower axis is met when that costs nothing to tied higher axes that can't be" {
  var rotors = aircraft()
  for i in 0..8 {
    rotors[i].effect.push(if i == 7 { 10.0 } else { 0.0 })
  }

  expect_answer(
    Allocator.new([2, 2, 2, 2, 1].map(priority => axis(priority)), rotors),
    [600.0, 600.0, 0.0, 0.0, 5.0],
    [0.5, 0.36538, 0.0, 0.0, 0.0, 0.0, 0.36538, 0.5],
    [-92.30769, 461.53846, 0.0, 0.0, 0.0],
  )
}

test "paired rotors share the work of a request that can't be met, and steps end there too" {
  (axes, request) = (List.filled(4, axis(1)), [600.0, 600.0, 0.0, 0.0])
  shared = [0.43269, 0.43269, 0.0, 0.0, 0.0, 0.0, 0.43269, 0.43269]
  expect_answer(Allocator.new(axes, aircraft()), request, shared, [-92.30769, 461.53846, 0.0, 0.0])

  var ramped = Allocator.new(axes, aircraft().map(rotor => with_rates(rotor, 1.0, 1.0)))
  for _ in 0..1000 { _ = ramped.step(request, 0.02) }
  expect near(ramped.last_commands(), shared, 1e-4)
}

fn tied_axes(weights: [F64]) -> List<Axis> { weights.map(weight => Axis { ..axis(1), weight }) }

test "an aircraft's light axis is met when that costs the heavy ones nothing" {
  heavy = each(1000.0, 10_000.0, 1e6, 1e30)
  expect_answer(
    Allocator.new(tied_axes([heavy, heavy, 1.0, 1.0]), aircraft()),
    [600.0, 600.0, 0.0, 0.1],
    [0.51603, 0.34936, 0.0, 0.0, 0.0, 0.0, 0.51603, 0.34936],
    [-92.30769, 461.53846, 0.0, 0.0],
  )
}

test "an actuator that only affects a light axis serves it, while heavy ones conflict" {
  fans = [fan([1.0, 1.0, 1.0]), fan([0.0, 0.0, -1.0])]
  allocator = Allocator.new(tied_axes([1e6, 1e6, each(1.0, 1e-300)]), fans)
  expect_answer(allocator, [0.0, 1.0, 0.0], [0.5, 0.5], [-0.5, 0.5, 0.0])
}

// The heavy axes' forces cancel, and would hide the light ones' if those were added up first.
test "light axes still move actuators off their limits where the heavy ones' pulls cancel" {
  actuators = [
    thruster([-1.0, -1.0, 1.0, 1.0, 0.0]),
    fan([1.0, 2.0, 2.0, 2.0, 1.0]),
    fan([0.0, 2.0, -1.0, -1.0, -1.0]),
    thruster([-1.0, 0.0, 0.0, 1.0, 1.0]),
  ]

  allocator = Allocator.new(tied_axes([1e6, 1.0, 1e6, 1e6, 1.0]), actuators)
  commands = allocator.allocate([-1.0, 0.0, -1.0, 2.0, 0.0]).commands
  expect near(commands, [0.03774, 0.03774, 0.11321, 1.0], 1e-4)
}

test "two fans don't push against each other on a sound rig" {
  fans = [
    fan([500.0, 0.0, 0.0]),
    fan([0.0, 0.0, -200.0]),
    fan([0.0, 200.0, 0.2]),
    fan([0.0, -100.0, 0.0]),
    fan([-2.0, 0.0, 200.0]),
  ]

  allocator = Allocator.new([axis(1), axis(1), axis(0)], fans)
  expect_answer(allocator, [-1.0, 100.0, 100.2], [0.0, 0.0, 0.5, 0.0, 0.5005], [0.0, 0.0, 0.0])
}

// The second thruster is dead.
fn crippled(priorities: [Int], effects: [List<F64>]) -> Allocator {
  axes = priorities.map(priority => axis(priority))
  var allocator = Allocator.new(axes, effects.map(effect => thruster(effect)))
  allocator.reset_strength(1, 0.0)
  allocator
}

test "beside a dead thruster, a small one takes a share that suits its size" {
  allocator = crippled([1, 2, 5], [[0.0, -1.0, 2.0], [-1.0, 0.0, 1.0], [0.0, -100.0, 200.0]])
  expect_answer(allocator, [-1.0, 100.0, -200.0], [-0.01, 0.0, -0.9999], [-1.0, 0.0, 0.0])
}

test "a dead thruster isn't run only to be canceled" {
  allocator = crippled([0, 5, 1], [[2000.0, -1000.0, -1000.0], [2.0, -1.0, -1.0], [1.0, 3.0, 1.0]])
  expect_answer(allocator, [1.0, 1.0, 0.0], [0.0005, 0.0, 0.5], [-0.5, 0.0, 0.0])
}

// Roll's weight bends the compromise on pitch by about 2e-11, which is at the edge of rounding.
test "a rotor that's turned back as it leaves a limit doesn't keep another from its share" {
  rotors =
    [0, 3, 4, 6, 1, 2, 7, 5].map(i => { fan([2, 3, 1, 0, 2].map(at => aircraft()[i].effect[at])) })

  expect_answer(
    Allocator.new(tied_axes([1e10, 1e10, 2100.0, 1.0, 1e10]), rotors),
    [0.0, -0.4, -520.0, 1400.0, 12.0],
    [0.0, 1.0, 0.08333, 0.0, 0.5, 1.0, 0.0, 0.91667],
    [-6.0, 0.0, -320.0, 0.0, 6.0],
  )
}

fn pick(edit rng: random.Rng, values: [F64]) -> F64 { values[rng.below(values.size)] }

fn Case.expect_exact_commands(self) {
  expect near(@allocator().allocate(@request).commands, @best_commands(), 1e-6)
}

// Asks again for each axis in turn, with the others of its own or a higher priority told to keep
// what they got.
fn Case.expect_nothing_missed_for_free(self) {
  answer = @allocator().allocate(@request)
  for favored, one in @axes {
    var retry = Case { ..self, request: answer.predicted }
    retry.request[favored] = @request[favored]
    for at, other in @axes {
      retry.axes[at] = axis(if at == favored { 1 } else { 2 * Int(other.priority >= one.priority) })
    }

    range = math.sum_of(@actuators, actuator => actuator.effect[favored].abs())
    closest = retry.allocator().allocate(retry.request).unmet[favored]
    expect answer.unmet[favored].abs() <= closest.abs() + 1e-6 * range
  }
}

// It has a fifth axis that a rotor or two drive, and is often asked for more than it can do.
fn random_flight(edit rng: random.Rng) -> Case {
  (lift, roll) = (pick(edit rng, [20.0, 400.0, 1000.0]), pick(edit rng, [7.0, 80.0, 150.0]))
  pitch = pick(edit rng, [1.0, 4.0, 80.0])
  var rotors = aircraft(lift, roll, pitch)
  for edit rotor in rotors {
    rotor.effect.push(if rng.chance(0.15) { 10.0 } else { 0.0 })
  }

  are_tied = rng.chance(0.7)
  axes = List.filled_by(5, at => axis(if are_tied { Int(at < 4) } else { rng.below(3) }))
  Case(axes, rotors, rotors.map(_ => 1.0), [
    lift * F64(rng.below(19)) / 2.0,
    roll * F64(rng.below(33) - 16) / 2.0,
    pitch * pick(edit rng, [0.0, 0.0, 0.5, -2.0]),
    pick(edit rng, [0.0, 0.0, 0.1, -0.7]),
    F64(rng.below(12)),
  ])
}

test "on an aircraft, no axis is missed when it could come closer for free" {
  set_time_limit(120s)
  var rng = random.new(1)
  for _ in 0..2000 { random_flight(edit rng).expect_nothing_missed_for_free() }
}

test "on an aircraft, the commands are the ones that exact arithmetic finds" {
  set_time_limit(120s)
  var rng = random.new(2)
  for _ in 0..500 { random_flight(edit rng).expect_exact_commands() }
}

// Many actuators are another's twin or opposite on most axes, and many axes are another's twin.
fn random_lookalikes(edit rng: random.Rng) -> Case {
  count = 2 + rng.below(3)
  var effects = List<List<F64>>()
  for i in 0..2 + rng.below(5) {
    var effect = List.filled_by(count, _ => F64(rng.below(7) - 3))
    if i > 0 and rng.chance(0.5) {
      (model, sign) = (effects[rng.below(i)], pick(edit rng, [1.0, -1.0]))
      for at in 0..count {
        if rng.chance(0.85) { effect[at] = sign * model[at] }
      }
    }

    effects.push(effect)
  }

  (low, twin) = (pick(edit rng, [0.0, -1.0]), rng.below(count))
  ranks = 1 + rng.below(3)
  axes = List.filled_by(count + 1, _ => axis(rng.below(ranks)))
  actuators = effects.map(effect => Actuator { effect: effect + [effect[twin]], low, high: 1.0 })
  Case(axes, actuators, effects.map(_ => 1.0), axes.map(_ => F64(rng.below(13) - 6) / 2.0))
}

// Each axis is light, or up to 10^decades times as heavy, or somewhere between.
fn random_weighted(edit rng: random.Rng, decades: Int) -> Case {
  var case = if rng.chance(0.5) { random_flight(edit rng) } else { random_lookalikes(edit rng) }
  spread = 1 + rng.below(decades)
  for edit one in case.axes {
    power = [0, spread, spread, rng.below(spread)][rng.below(4)]
    one.weight = pick(edit rng, [1.0, 1.0, 2.0, 7.0]) * (10.0).powi(power)
  }

  case
}

test "no axis is missed when it could come closer for free, however far apart the weights" {
  set_time_limit(120s)
  var rng = random.new(3)
  (decades, lightest) = each((8, 1.0), (29, 1.0), (300, 1e-300))
  for _ in 0..2000 {
    var case = random_weighted(edit rng, decades)
    for edit one in case.axes { one.weight *= lightest }

    case.expect_nothing_missed_for_free()
  }
}

test "with weights up to 1e15 apart, the commands are the ones that exact arithmetic finds" {
  set_time_limit(120s)
  var rng = random.new(4)
  for _ in 0..1000 { random_weighted(edit rng, 15).expect_exact_commands() }
}

// One actuator has a far larger twin. The request is what some of the sound ones would deliver,
// though an axis may ask for a little more or less.
fn random_mixed_sizes(edit rng: random.Rng) -> Case {
  axes = List.filled_by(3 + rng.below(2), _ => axis(rng.below(6)))
  var effects = List.filled_by(2 + rng.below(2), _ => axes.map(_ => F64(rng.below(7) - 3)))
  (twin, size) = (rng.below(effects.size), pick(edit rng, [100.0, 1000.0]))
  effects.push(effects[twin].map(effect => size * effect))

  low = pick(edit rng, [0.0, -1.0, -1.0])
  actuators = effects.map(effect => Actuator { effect, low, high: 1.0 })
  truth = List.filled_by(effects.size, i => if i < 2 { F64(rng.below(2)) } else { 1.0 })
  var request = deliver(actuators, truth, actuators.map(_ => pick(edit rng, [low, 0.0, 0.5, 1.0])))
  request[rng.below(axes.size)] += F64(rng.below(3) - 1)
  Case(axes, actuators, truth.map(strength => max(strength, 0.001)), request)
}

test "with actuators of very different sizes, some dead, the commands are those of least effort" {
  set_time_limit(120s)
  var rng = random.new(each(0..5))
  for _ in 0..2000 { random_mixed_sizes(edit rng).expect_exact_commands() }
}
