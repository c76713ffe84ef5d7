import effort { Allocator, Learning }
import math
import random
import ./near { near }
import ./rigs { axis, fans, healthy }

test "one dead fan is picked out from identical ones, under a steady request" {
  count = each(2, 3, 8)
  var allocator = Allocator.new([axis(1)], fans(count)), plant = healthy(count, 1)
  request = [4.0 * F64(count)]
  plant.repeat(edit allocator, request, 300)
  dead = each(0..count)
  plant.strengths[dead] = 0.0
  plant.repeat(edit allocator, request, 300)
  expect allocator.suspects().map(suspect => suspect.actuator) == [dead]
}

test "a dead fan is picked out from identical ones that are stronger than described" {
  var allocator = Allocator.new([axis(1)], fans(8)), plant = healthy(8, 1)
  plant.strengths = List.filled(8, 1.25)
  plant.repeat(edit allocator, [32.0], 300)
  plant.strengths[3] = 0.0
  plant.repeat(edit allocator, [32.0], 1000)
  expect allocator.suspects().map(suspect => suspect.actuator) == [3]
}

test "a dead fan is picked out, however strong the fans were before" (seed: u32) {
  set_time_limit(120s)
  var rng = random.new(seed)
  (count, strength) = (2 + rng.below(7), 0.8 + rng.float())
  var allocator = Allocator.new([axis(1)], fans(count)), plant = healthy(count, seed)
  plant.strengths = List.filled(count, strength)

  // The strength is either learned, or loaded as if it had been saved.
  request = [3.0 * F64(count)]
  if rng.chance(0.5) {
    plant.repeat(edit allocator, request, 100)
  } else {
    for i in 0..count { allocator.reset_strength(i, strength) }
  }

  dead = rng.below(count)
  plant.strengths[dead] = 0.0
  plant.repeat(edit allocator, request, 600)
  expect allocator.suspects().map(suspect => suspect.actuator) == [dead]
}

test "without probing, shares follow the estimates, and the request is still met" {
  var allocator = Allocator.new([axis(1)], fans(4), Learning { probing: false })
  var plant = healthy(4, 2)
  plant.strengths[0] = 0.0
  plant.repeat(edit allocator, [15.0], 300)
  expect (math.sum(allocator.strengths()) / 4.0).is_near(0.75, 0.02)

  level = 1.5 / math.dot(allocator.strengths(), allocator.strengths())
  shares = allocator.strengths().map(strength => level * strength)
  expect near(allocator.allocate([15.0]).commands, shares)
  expect near(plant.cycle(edit allocator, [15.0]), [15.0], 0.3)
}

test "probing costs the request nothing" {
  var allocator = Allocator.new([axis(1)], fans(4)), plant = healthy(4, 3)
  plant.strengths[0] = 0.4
  for _ in 0..300 {
    _ = plant.cycle(edit allocator, [15.0])
    expect near(allocator.allocate([15.0]).unmet, [0.0])
    expect allocator.allocate([0.0]).commands == [0.0, 0.0, 0.0, 0.0]
  }
}

// Returns how far the first command moves over 100 cycles, while nothing is learned.
fn sway(edit allocator: Allocator) -> F64 {
  var commands = List<F64>()
  for _ in 0..100 {
    commands.push(allocator.allocate([5.0]).commands[0])
    _ = allocator.observe([0.0, 0.0], [0.0])
  }

  commands.sort()
  commands[99] - commands[0]
}

test "commands hold still while no actuator looks weak" {
  var allocator = Allocator.new([axis(1)], fans(2))
  allocator.reset_strength(0, 2.0)
  allocator.reset_strength(0, each(1.0, 1.5))
  expect sway(edit allocator) == 0.0
}

test "commands calm down once a weak actuator's strength is known" {
  var allocator = Allocator.new([axis(1)], fans(2))
  allocator.reset_strength(0, 0.5)
  expect sway(edit allocator) > 0.1

  for _ in 0..100 { _ = allocator.observe([1.0, 0.0], [5.0]) }
  expect sway(edit allocator) < 0.002
}
