// An axis should only go without, and an actuator only work harder, where something gains by it.
// Rounding is likeliest to hide that on rigs whose sizes differ, and whose actuators are alike.

import effort { Actuator, Allocator }
import ./near { near }
import ./rigs { axis, with_rates }

fn fan(effect: [F64]) -> Actuator { Actuator { effect, low: 0.0, high: 1.0 } }

// Eight rotors in counter-rotating pairs, for lift, roll, pitch and yaw.
fn aircraft() -> List<Actuator> {
  [(80.0, 4.0), (-80.0, 4.0), (-80.0, -4.0), (80.0, -4.0)].flat_map(((roll, pitch)) => {
    [0.3, -0.3].map(yaw => fan([400.0, roll, pitch, yaw]))
  })
}

// With no rates, a step has to give the same commands.
fn expect_answer(take allocator: Allocator, request: [F64], commands: [F64], unmet: [F64]) {
  answer = allocator.allocate(request)
  expect near(answer.commands, commands, 1e-4) and near(answer.unmet, unmet, 1e-4)
  expect allocator.step(request, 1.0) == answer
}

test "a lower axis is met when that costs nothing to tied higher axes that can't be" {
  var rotors = aircraft()
  for i in 0..8 {
    rotors[i].effect.push(if i == 7 { 10.0 } else { 0.0 })
  }

  expect_answer(
    Allocator.new([2, 2, 2, 2, 1].map(priority => axis(priority)), rotors),
    [600.0, 600.0, 0.0, 0.0, 5.0],
    [0.5, 0.36538, 0.0, 0.0, 0.0, 0.0, 0.36538, 0.5],
    [-92.30769, 461.53846, 0.0, 0.0, 0.0],
  )
}

test "paired rotors share the work of a request that can't be met, and steps end there too" {
  (axes, request) = (List.filled(4, axis(1)), [600.0, 600.0, 0.0, 0.0])
  shared = [0.43269, 0.43269, 0.0, 0.0, 0.0, 0.0, 0.43269, 0.43269]
  expect_answer(Allocator.new(axes, aircraft()), request, shared, [-92.30769, 461.53846, 0.0, 0.0])

  var ramped = Allocator.new(axes, aircraft().map(rotor => with_rates(rotor, 1.0, 1.0)))
  for _ in 0..1000 { _ = ramped.step(request, 0.02) }
  expect near(ramped.last_commands(), shared, 1e-4)
}
