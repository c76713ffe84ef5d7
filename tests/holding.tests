import effort { Actuator, Allocator }
import random
import ./near { near }
import ./rigs {
  axis, fans, healthy, random_actuators, random_between, thruster, with_random_rates, with_rates,
}

// Three fans, with the first held at 0.8.
fn duct() -> Allocator {
  var allocator = Allocator.new([axis(1)], fans(3))
  allocator.hold(0, 0.8)
  allocator
}

test "the other fans work around a held one" {
  allocator = duct()
  (request, others, unmet) = each((12.0, 0.2, 0.0), (5.0, 0.0, -3.0), (30.0, 1.0, 2.0))
  answer = allocator.allocate([request])
  expect answer.commands[0] == 0.8 and near(answer.commands, [0.8, others, others])
  expect near(answer.unmet, [unmet])
  expect allocator.held_at(0) == 0.8 and allocator.held_at(each(1, 3, -1)) is none
}

test "a hold can be replaced, and every fan can be held and released" {
  var allocator = duct()
  allocator.hold(0, 0.2)
  commands = allocator.allocate([12.0]).commands
  expect commands[0] == 0.2 and near(commands, [0.2, 0.5, 0.5])

  allocator.hold(1, 0.0)
  allocator.hold(2, 0.5)
  answer = allocator.allocate([12.0])
  expect answer.commands == [0.2, 0.0, 0.5] and near(answer.unmet, [5.0])

  for fan in [0, 1, 2, 0] { allocator.release(fan) }
  expect near(allocator.allocate([12.0]).commands, [0.4, 0.4, 0.4])
}

test "another actuator pushes against a held one, for the higher axis's sake" {
  actuators = [thruster([10.0, 10.0]), thruster([10.0, -10.0])]
  var allocator = Allocator.new([axis(2), axis(1)], actuators)
  allocator.hold(0, 0.5)
  answer = allocator.allocate([0.0, 0.0])
  expect answer.commands[0] == 0.5 and near(answer.commands, [0.5, -0.5])
  expect near(answer.unmet, [0.0, -10.0])
}

test "a held actuator counts from its neutral, at its estimated strength" {
  pulses = Actuator { effect: [0.02], low: 1000.0, high: 2000.0, neutral: 1500.0 }
  var allocator = Allocator.new([axis(1)], [pulses, thruster([10.0])])
  allocator.hold(0, 1750.0)
  for (strength, other) in [(1.0, -0.5), (0.5, -0.25)] {
    allocator.reset_strength(0, strength)
    commands = allocator.allocate([0.0]).commands
    expect commands[0] == 1750.0 and near(commands, [1750.0, other])
  }
}

test "a slow actuator makes up for a held one, step by step" {
  actuators = [thruster([10.0]), with_rates(thruster([10.0]), 0.1, 0.1)]
  var allocator = Allocator.new([axis(1)], actuators)
  allocator.hold(0, 0.3)
  expect allocator.last_commands() == [0.0, 0.0] and allocator.outputs() == [0.0, 0.0]

  for (other, unmet) in [(-0.1, -2.0), (-0.2, -1.0), (-0.3, 0.0), (-0.3, 0.0)] {
    answer = allocator.step([0.0], 1.0)
    expect answer.commands[0] == 0.3 and near(answer.commands, [0.3, other])
    expect near(answer.unmet, [unmet])
  }
}

test "an effect that's stray beside a held actuator's stays stray" {
  actuators = [thruster([40.0, 0.0]), thruster([0.000001, 40.0])]
  var allocator = Allocator.new([axis(2), axis(1)], actuators)
  allocator.hold(0, 0.25)
  commands = allocator.allocate([50.0, -20.0]).commands
  expect commands[0] == 0.25 and near(commands, [0.25, -0.5])
}

test "a held actuator's stray effect isn't made up for, but it's shown as unmet" {
  actuators = [thruster([40.0, 0.0]), thruster([0.000001, 40.0])]
  var allocator = Allocator.new([axis(2), axis(1)], actuators)
  allocator.hold(1, 0.5)
  answer = allocator.allocate([0.0, 20.0])
  expect answer.commands == [0.0, 0.5] and near(answer.unmet, [-5e-7, 0.0], 1e-15)
}

test "a bad hold or release is refused, and the hold stays as it was" {
  var allocator = duct()
  for command in [1.5, -0.1, F64.nan()] { expect allocator.hold(0, command) fails :bad_command(0) }

  expect allocator.hold(3, 0.5) fails :no_such_actuator(3)
  expect allocator.hold(-1, 0.5) fails :no_such_actuator(-1)
  expect allocator.release(3) fails :no_such_actuator(3)
  expect allocator.release(-1) fails :no_such_actuator(-1)
  commands = allocator.allocate([12.0]).commands
  expect commands[0] == 0.8 and near(commands, [0.8, 0.2, 0.2])
}

test "a marked fan gets neutral even if it's held, and its hold waits for it" {
  var allocator = duct()
  allocator.mark_failed(0)
  held = each(0.8, 0.6)
  if held != 0.8 { allocator.hold(0, held) }
  for answer in [allocator.allocate([12.0]), allocator.step([12.0], 1.0)] {
    expect answer.commands[0] == 0.0 and near(answer.commands, [0.0, 0.6, 0.6])
  }

  expect allocator.is_failed(0) and allocator.held_at(0) == held
  allocator.mark_working(0)
  expect allocator.allocate([12.0]).commands[0] == held
}

test "a held actuator ramps to its command whatever the request, while the rest work around it" {
  actuators = [with_rates(thruster([10.0]), 0.25, 0.5), thruster([10.0])]
  var allocator = Allocator.new([axis(1)], actuators)
  allocator.hold(0, -0.6)
  allocator.set_commands([0.75, 0.0])
  request = each(-50.0, 0.0, 50.0)
  expect allocator.allocate([request]).commands[0] == -0.6

  for held in [0.25, -0.125, -0.375, -0.6, -0.6] {
    commands = allocator.step([request], 1.0).commands
    expect commands[0] == held and near(commands, [held, (request / 10.0 - held).clamp(-1.0, 1.0)])
  }

  // It ramps away from there when it's released.
  allocator.release(0)
  expect near(allocator.step([50.0], 1.0).commands, [-0.1, 1.0])
}

test "a held fan that's marked stops at once, and ramps back to its hold" {
  var allocator = Allocator.new([axis(1)], [with_rates(fans(1)[0], 0.5, 0.1)])
  allocator.set_commands([0.8])
  allocator.hold(0, 0.8)
  allocator.mark_failed(0)
  expect allocator.step([10.0], 1.0).commands == [0.0]

  allocator.mark_working(0)
  for held in [0.5, 0.8] { expect allocator.step([0.0], 1.0).commands == [held] }
}

test "when a held fan meets the request, the rest stay exactly at neutral, and so are unused" {
  var allocator = Allocator.new([axis(1)], [thruster([3.0]), thruster([3.0])])
  allocator.hold(0, 0.1)
  expect allocator.allocate([0.3]).commands == [0.1, 0.0]
}

test "a held actuator is made up for, whether its limits or the other's are far too wide" {
  (wide, plain) = (Actuator { effect: [1000.0], low: -9e8, high: 9e8 }, thruster([1.0]))
  (held, command, other) = each((wide, 0.0005, plain), (plain, 0.5, wide))
  var allocator = Allocator.new([axis(1)], [held, other])
  allocator.hold(0, command)
  expect near(allocator.allocate([0.25]).unmet, [0.0])
}

test "rounding in what a held actuator delivers doesn't cost a lower axis its actuator" {
  // The second one's effect on the top axis isn't stray, but it's lost in the first one's rounding.
  actuators = [Actuator { effect: [1.0, 0.0], low: 0.0, high: 9e8 }, thruster([2e-6, 1.0])]
  var allocator = Allocator.new([axis(2), axis(1)], actuators)
  allocator.hold(0, 9e8)
  expect near(allocator.allocate([9e8 + 1e-6, 0.5]).commands, [9e8, 0.5])
}

test "a held fan that's dead is suspected, and its command doesn't sway" {
  actuators = [[10.0, 0.0], [0.0, 10.0]].map(effect => Actuator { effect, low: 0.0, high: 1.0 })
  var allocator = Allocator.new([axis(1), axis(1)], actuators)
  allocator.hold(0, 0.5)
  for _ in 0..30 {
    commands = allocator.allocate([5.0, 5.0]).commands
    expect commands[0] == 0.5
    _ = allocator.observe(commands, [0.0, 5.0])
  }

  expect allocator.suspects().map(suspect => suspect.actuator) == [0]
}

test "a held fan's loss is made up for, and is traced to it once its command or the request moves" {
  count = each(2, 3, 6)
  var allocator = Allocator.new([axis(1)], fans(count)), plant = healthy(count, 1)
  wanted = 3.0 * F64(count)
  allocator.hold(0, 0.5)
  plant.repeat(edit allocator, [wanted], 100)
  plant.strengths[0] = 0.0
  plant.repeat(edit allocator, [wanted], 200)
  expect near(plant.cycle(edit allocator, [wanted]), [wanted], 0.3)

  moves_command = each(false, true)
  for cycle in 0..300 {
    swing = (F64(cycle) / 10.0).sin() / 3.0
    if moves_command { allocator.hold(0, 0.5 + swing) }
    _ = plant.cycle(edit allocator, [if moves_command { wanted } else { wanted * (1.0 + swing) }])
  }

  expect allocator.suspects().map(suspect => suspect.actuator) == [0]
  expect allocator.strengths()[0] < 0.1
}

test "a fan that's held at neutral is unused, and keeps its estimate" {
  var allocator = duct(), plant = healthy(3, 1)
  plant.repeat(edit allocator, [12.0], 20)
  allocator.hold(0, 0.0)
  estimate = allocator.strengths()[0]
  plant.strengths = [0.0, 0.5, 0.5]
  plant.repeat(edit allocator, [6.0], 100)
  expect allocator.strengths()[0] == estimate and allocator.strengths()[1] < 0.7
}

test "a hold that's released at once leaves no trace, and one that stays ignores requests" (
  seed: u32,
) {
  set_time_limit(120s)
  var rng = random.new(seed)
  axes = List.filled_by(1 + rng.below(3), _ => axis(rng.below(2)))
  actuators = random_actuators(edit rng, axes.size, 1 + rng.below(5)).map(one => {
    Actuator { ..with_random_rates(edit rng, one), lag: rng.float() }
  })

  var plain = Allocator.new(axes, actuators), touched = Allocator.new(axes, actuators)
  for _ in 0..20 {
    chosen = rng.below(actuators.size)
    command = random_between(edit rng, actuators[chosen].low, actuators[chosen].high)
    if touched.held_at(chosen) is none {
      touched.hold(chosen, command)
      touched.release(chosen)
    }

    if rng.chance(0.15) {
      plain.hold(chosen, command)
      touched.hold(chosen, command)
    }

    var asked_otherwise = copy plain
    other = asked_otherwise.step(axes.map(_ => 10.0 * rng.normal()), 0.5)
    (request, measured) = (axes.map(_ => 10.0 * rng.normal()), axes.map(_ => rng.normal()))
    answer = plain.step(request, 0.5)
    expect touched.step(request, 0.5) == answer
    expect touched.observe_step(measured) == plain.observe_step(measured)
    for i, given in answer.commands {
      if plain.held_at(i) is not none { expect other.commands[i] == given }
    }
  }
}
