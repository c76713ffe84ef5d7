import effort { Actuator, Allocator }
import math
import ./near { near }
import ./rigs { axis, corners, fans, thruster }

test "a failed actuator gets its neutral value until it's marked as working" {
  pulses = Actuator { effect: [0.025], low: 1100.0, high: 1900.0, neutral: 1500.0 }
  var allocator = Allocator.new([axis(1)], [thruster([10.0]), pulses])
  allocator.mark_failed(1)
  expect near(allocator.allocate([8.0]).commands, [0.8, 1500.0])

  answer = allocator.allocate([15.0])
  expect answer.commands == [1.0, 1500.0] and answer.unmet == [5.0]

  allocator.mark_working(1)
  expect near(allocator.allocate([15.0]).commands, [0.75, 1800.0])
}

test "as actuators fail, the highest axis is the last to go" {
  var allocator = Allocator.new([axis(1), axis(2), axis(3)], corners())
  request = [10.0, 0.0, 2.0]
  allocator.mark_failed(0)
  expect near(allocator.allocate(request).unmet, [0.0, 0.0, 0.0])
  allocator.mark_failed(1)
  expect near(allocator.allocate(request).unmet, [0.0, 4.0, 0.0])
  allocator.mark_failed(2)
  expect near(allocator.allocate(request).unmet, [14.0, 4.0, 0.0])
  allocator.mark_failed(3)
  expect allocator.allocate(request).unmet == request
}

test "an effect that is only rounding error still counts for nothing once the real one has failed" {
  sideways = thruster([(math.pi / 2.0).cos(), 1.0])
  var allocator = Allocator.new([axis(2), axis(1)], [thruster([1.0, 0.0]), sideways])
  allocator.mark_failed(0)
  expect near(allocator.allocate([each(0.0, 0.2), -0.5]).commands, [0.0, -0.5])
}

test "an actuator takes over from a marked one, however different their commands' units" {
  long = Actuator { effect: [1e7], low: -1e8, high: 1e8 }
  strong = Actuator { effect: [1e22], low: -1e-22, high: 1e-22 }
  spare = Actuator { effect: [0.5e7], low: -1e-7, high: 1e-7 }
  var allocator = Allocator.new([axis(1)], [each(long, strong), spare])
  allocator.mark_failed(0)
  expect near(allocator.allocate([0.25]).commands, [0.0, 0.5e-7], 1e-16)
}

test "an actuator that doesn't exist can't be marked" {
  var allocator = Allocator.new([axis(1)], fans(2))
  expect allocator.mark_failed(2) fails :no_such_actuator(2)
  expect allocator.mark_working(-1) fails :no_such_actuator(-1)
}
