import effort { Actuator, Allocation, Allocator, Axis }
import random

pub fn axis(priority: Int, noise: F64 = 0.1) -> Axis { Axis { priority, noise } }

pub fn thruster(effect: [F64]) -> Actuator { Actuator { effect, low: -1.0, high: 1.0 } }

pub fn fan(effect: [F64]) -> Actuator { Actuator { effect, low: 0.0, high: 1.0 } }

pub fn with_rates(actuator: Actuator, speed_up: F64?, slow_down: F64?) -> Actuator {
  Actuator { ..actuator, speed_up_rate: speed_up, slow_down_rate: slow_down }
}

// Identical one-way fans in one duct, each worth 10.
pub fn fans(count: Size) -> List<Actuator> { List.filled(count, fan([10.0])) }

// Four thrusters at a vehicle's corners, for surge, sway and yaw.
pub fn corners() -> List<Actuator> {
  [
    thruster([10.0, 10.0, 5.0]),
    thruster([10.0, -10.0, -5.0]),
    thruster([10.0, -10.0, 5.0]),
    thruster([10.0, 10.0, -5.0]),
  ]
}

// A number of either sign from 10^-decades to 10^decades, but no more than 1e30, or else 0.
pub fn wild(edit rng: random.Rng, decades: F64) -> F64 {
  if rng.chance(0.2) { return 0.0 }
  (10.0).pow((decades + min(decades, 30.0)) * rng.float() - decades).copysign(rng.normal())
}

// Some are one-way, some have no effect on an axis, and none has its neutral at 0.
pub fn random_actuators(edit rng: random.Rng, axes: Size, count: Size) -> List<Actuator> {
  List.filled_by(count, _ => {
    neutral = 3.0 * rng.normal()
    Actuator {
      effect: List.filled_by(axes, _ => if rng.chance(0.3) { 0.0 } else { 10.0 * rng.normal() }),
      low: if rng.chance(0.3) { neutral } else { neutral - 0.2 - rng.float() },
      high: neutral + 0.2 + rng.float(),
      neutral,
    }
  })
}

pub fn travel(one: Actuator) -> F64 { max(one.high - one.neutral, one.neutral - one.low) }

// Returns either end, or a number between them.
pub fn random_between(edit rng: random.Rng, low: F64, high: F64) -> F64 {
  [low, high, min(low + rng.float() * (high - low), high)][rng.below(3)]
}

// Each rate is either left out, or covers from 0.1 to 0.6 of the travel in a second.
pub fn with_random_rates(edit rng: random.Rng, one: Actuator) -> Actuator {
  rates: List<F64?> = List.filled_by(2, _ => {
    if rng.chance(0.25) or travel(one) == 0.0 { return none }
    some((0.1 + 0.5 * rng.float()) * travel(one))
  })

  with_rates(one, rates[0], rates[1])
}

// The least time in which a command can get from one value to another.
pub fn time_to_move(one: Actuator, from: F64, to: F64) -> F64 {
  (start, end) = ((from - one.neutral).abs(), (to - one.neutral).abs())
  crosses = (from < one.neutral) != (to < one.neutral)
  nearest = if crosses { 0.0 } else { min(start, end) }
  (start - nearest) / (one.slow_down_rate else F64.infinity())
    + (end - nearest) / (one.speed_up_rate else F64.infinity())
}

// The size under which an actuator's effect on an axis is stray.
pub fn stray_below(actuators: [Actuator], i: Int, at: Int) -> F64 {
  var effect = 0.0, influence = 0.0
  for one in actuators {
    size = one.effect[at].abs()
    if size * travel(one) > influence { (effect, influence) = (size, size * travel(one)) }
  }

  if influence == 0.0 { 0.0 } else { 1e-6 * min(effect, influence / travel(actuators[i])) }
}

pub fn without_strays(actuators: [Actuator]) -> List<Actuator> {
  var counted = copy actuators
  for i, one in actuators {
    for at, effect in one.effect {
      if effect.abs() < stray_below(actuators, i, at) { counted[i].effect[at] = 0.0 }
    }
  }

  counted
}

// Allocates for actuators whose travels are 1, in such a way that their faint effects reach the
// solver. An extra actuator, which is marked, is the strongest on each axis by its long travel
// alone, so nothing over 1e-13 of the largest effect is stray.
pub fn allocate_faint(axes: [Axis], actuators: [Actuator], request: [F64]) -> Allocation {
  largest =
    List.filled_by(axes.size, at => actuators.map(one => one.effect[at].abs()).max() else 0.0)
  spare = Actuator { effect: largest.map(effect => 1e-7 * effect), low: 0.0, high: 1.001e7 }
  var allocator = Allocator.new(axes, actuators + [spare])
  allocator.mark_failed(actuators.size)
  answer = allocator.allocate(request)
  Allocation { ..answer, commands: answer.commands[..actuators.size] }
}

// What the machine really delivers, given its actuators' true strengths.
pub fn deliver(actuators: [Actuator], strengths: [F64], commands: [F64]) -> List<F64> {
  var total = List.filled(actuators[0].effect.size, 0.0)
  for i, actuator in actuators {
    for at, effect in actuator.effect {
      total[at] += effect * strengths[i] * (commands[i] - actuator.neutral)
    }
  }

  total
}

// A simulated machine, whose true strengths the allocator has to find.
pub data Plant { strengths: List<F64>, rng: random.Rng, noise: F64 = 0.1 }

// Runs one cycle of control, and returns what was really delivered.
pub fn Plant.cycle(edit self, edit allocator: Allocator, request: [F64]) -> List<F64> {
  commands = allocator.allocate(request).commands
  delivered = deliver(allocator.actuators(), @strengths, commands)
  _ = allocator.observe(commands, delivered.map(value => value + @noise * @rng.normal()))
  delivered
}

// Runs that many cycles with the same request.
pub fn Plant.repeat(edit self, edit allocator: Allocator, request: [F64], cycles: Int) {
  for _ in 0..cycles { _ = @cycle(edit allocator, request) }
}

// Drives the thrusters of `corners` through a smooth maneuver.
pub fn Plant.weave(edit self, edit allocator: Allocator, cycles: Int) {
  for cycle in 0..cycles {
    time = F64(cycle) / 10.0
    _ = @cycle(edit allocator, [
      10.0 * time.cos(),
      6.0 * (1.7 * time).sin(),
      2.0 * (0.6 * time).cos(),
    ])
  }
}

pub fn vehicle() -> Allocator { Allocator.new([axis(1), axis(2), axis(3)], corners()) }

pub fn healthy(count: Size, seed: Int) -> Plant {
  Plant { strengths: List.filled(count, 1.0), rng: random.new(seed) }
}
