import effort { Allocator, Learning }
import math
import ./near { near }
import ./rigs { axis, fans, healthy }

test "one dead fan is picked out from identical ones, under a steady request" {
  count = each(2, 3, 8)
  var allocator = Allocator.new([axis(1)], fans(count)), plant = healthy(count, 1)
  request = [4.0 * F64(count)]
  plant.hold(edit allocator, request, 300)
  dead = each(0..count)
  plant.strengths[dead] = 0.0
  plant.hold(edit allocator, request, 300)
  expect allocator.suspects().map(suspect => suspect.actuator) == [dead]
}

test "without probing, shares follow the estimates, and the request is still met" {
  var allocator = Allocator.new([axis(1)], fans(4), Learning { probing: false })
  var plant = healthy(4, 2)
  plant.strengths[0] = 0.0
  plant.hold(edit allocator, [15.0], 300)
  expect (math.sum(allocator.strengths()) / 4.0).is_near(0.75, 0.02)

  level = 1.5 / math.dot(allocator.strengths(), allocator.strengths())
  shares = allocator.strengths().map(strength => level * strength)
  expect near(allocator.allocate([15.0]).commands, shares)
  expect near(plant.cycle(edit allocator, [15.0]), [15.0], 0.3)
}

test "probing costs the request nothing" {
  var allocator = Allocator.new([axis(1)], fans(4)), plant = healthy(4, 3)
  plant.strengths[0] = 0.4
  for _ in 0..300 {
    _ = plant.cycle(edit allocator, [15.0])
    expect near(allocator.allocate([15.0]).unmet, [0.0])
    expect allocator.allocate([0.0]).commands == [0.0, 0.0, 0.0, 0.0]
  }
}
