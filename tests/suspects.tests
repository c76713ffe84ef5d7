import effort { Allocator, Learning, Suspect }
import random
import ./near { near }
import ./rigs { axis, corners, deliver, fans, healthy, random_actuators, thruster, vehicle }

test "a dead thruster is suspected soon, until it's marked as failed" {
  var allocator = vehicle(), plant = healthy(4, 1)
  plant.weave(edit allocator, 200)
  dead = each(0..4)
  plant.strengths[dead] = 0.0
  plant.weave(edit allocator, 100)
  expect allocator.allocate([0.0, 0.0, 0.0]).suspects.map(suspect => suspect.actuator) == [dead]

  allocator.mark_failed(dead)
  expect allocator.suspects().is_empty()
}

test "a dead fan is suspected even if it's only run now and then" {
  var allocator = Allocator.new([axis(1)], fans(1)), plant = healthy(1, 1)
  for strength in [1.0, 0.0] {
    plant.strengths[0] = strength
    for _ in 0..50 {
      plant.repeat(edit allocator, [8.0], 1)
      plant.repeat(edit allocator, [0.0], 19)
    }
  }

  expect allocator.suspects().size == 1
}

fn expect_suspected_within_30_uses(seed: u32) {
  var rng = random.new(seed)
  axes = List.filled_by(1 + rng.below(3), _ => axis(0))
  var actuators = random_actuators(edit rng, axes.size, 1 + rng.below(5))
  actuators[0] = thruster(axes.map(_ => 5.0 + 10.0 * rng.float()))
  var allocator = Allocator.new(axes, actuators), truth = actuators.map(_ => 1.0)

  // Between its uses, it rests or idles too gently to measure, while the others rest or work.
  (gap, idle, activity) = (rng.below(30), [0.0, 1e-4][rng.below(2)], rng.float())
  for strength in [1.0, 0.0] {
    truth[0] = strength
    for cycle in 0..30 * (gap + 1) {
      var commands = actuators.map(one => if rng.chance(activity) { one.high } else { one.neutral })
      commands[0] = if cycle % (gap + 1) == 0 { (0.8).copysign(rng.normal()) } else { idle }
      measured = deliver(actuators, truth, commands).map(value => value + 0.1 * rng.normal())
      _ = allocator.observe(commands, measured)
    }
  }

  // A sound one that took the blame may stay a suspect, but only as uncertain as a new actuator.
  suspects = allocator.suspects()
  expect suspects.any(suspect => suspect.actuator == 0)
  expect suspects.all(suspect => suspect.actuator == 0 or suspect.uncertainty == 0.2)
}

test "a dead actuator is suspected within 30 uses, whatever happens between them" (seed: u32) {
  expect_suspected_within_30_uses(seed)
}

test "a dead actuator is suspected on drawn rigs where an idle one shares the blame" {
  expect_suspected_within_30_uses(each(939_763_845, 17_743))
}

test "noise alone makes no suspects" {
  noise = each(0.0, 0.1, 1.0, 5.0)
  var allocator = Allocator.new([axis(1, noise), axis(2, noise), axis(3, noise)], corners())
  var plant = healthy(4, 2)
  plant.noise = noise
  for _ in 0..3000 {
    request = List.filled_by(3, _ => 5.0 * plant.rng.normal())
    _ = plant.cycle(edit allocator, request)
    expect allocator.suspects().is_empty()
  }
}

test "a sound rig that holds one request for a long time gets no suspects" {
  set_time_limit(120s)
  var rng = random.new(each(0..3))
  actuators = random_actuators(edit rng, 6, 12)
  axes = List.filled_by(6, priority => axis(priority))
  var allocator = Allocator.new(axes, actuators, Learning { probing: each(false, true) })
  var plant = healthy(12, 3)
  request = deliver(actuators, List.filled(12, 0.4), actuators.map(actuator => actuator.high))
  for _ in 0..10_000 {
    _ = plant.cycle(edit allocator, request)
    expect allocator.suspects().is_empty()
  }
}

test "the caller chooses how weak a suspect is" {
  var allocator = Allocator.new([axis(1)], fans(2), Learning { suspect_below: 0.8 })
  allocator.reset_strength(0, 0.8)
  allocator.reset_strength(1, 0.75)
  expect allocator.suspects() == [Suspect { actuator: 1, strength: 0.75, uncertainty: 0.2 }]

  bad = Learning { suspect_below: each(-0.1, 1.1, F64.nan()) }
  expect Allocator.new([], [], bad) fails :bad_suspect_below
}

test "a repaired actuator starts over, and takes its full share" {
  var allocator = Allocator.new([axis(1)], fans(2))
  for _ in 0..50 { _ = allocator.observe([1.0, 0.0], [0.0]) }
  expect allocator.suspects().size == 1

  allocator.reset_strength(0)
  answer = allocator.allocate([10.0])
  expect near(answer.commands, [0.5, 0.5]) and answer.suspects.is_empty()

  expect allocator.reset_strength(2) fails :no_such_actuator(2)
  expect allocator.reset_strength(0, each(-0.1, 2.1, F64.nan())) fails :bad_strength
}
