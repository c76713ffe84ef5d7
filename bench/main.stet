// Times a cycle of `allocate` and `observe`, and one of `step` and `observe_step`, on dense rigs of
// several sizes.

import effort { Actuator, Allocator, Axis }
import random

// A load of 0.1 is easy to meet, and one of 1 drives most actuators to their limits.
fn time_cycles(axis_count: Size, actuator_count: Size, load: F64, cycles: Int, uses_steps: Bool) {
  var rng = random.new(1)
  axes = List.filled_by(axis_count, at => Axis { priority: at / 2, noise: 0.1 })
  actuators = List.filled_by(actuator_count, _ => {
    effect = List.filled_by(axis_count, _ => rng.normal())
    Actuator { effect, low: -1.0, high: 1.0, speed_up_rate: 1.0, slow_down_rate: 2.0 }
  })

  var allocator = Allocator.new(axes, actuators), times = List<Duration>()
  size = load * F64(actuator_count) / F64(axis_count).sqrt()
  for _ in 0..cycles {
    request = List.filled_by(axis_count, _ => size * rng.normal())
    start = Clock.monotonic()
    if uses_steps {
      _ = allocator.observe_step(allocator.step(request, 0.1).predicted)
    } else {
      answer = allocator.allocate(request)
      _ = allocator.observe(answer.commands, answer.predicted)
    }

    times.push(Clock.monotonic() - start)
  }

  times.sort()
  rig = "{axis_count} axes, {actuator_count} actuators, load {load}{if uses_steps { ", in steps" } else { "" }}"
  Console.print("{rig}: median {times[cycles / 2]}, slowest {times[cycles - 1]}")
}

fn main() {
  for (axes, actuators, cycles) in [(6, 8, 10_000), (6, 32, 2000), (20, 100, 100), (50, 500, 3)] {
    for load in [0.1, 1.0] {
      for uses_steps in [false, true] { time_cycles(axes, actuators, load, cycles, uses_steps) }
    }
  }
}
