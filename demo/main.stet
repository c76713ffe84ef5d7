// An underwater vehicle loses one of its four thrusters. The allocator finds out which, and carries
// on with the other three.

import effort { Actuator, Allocation, Allocator, Axis }
import random

const names: List<Text> = ["front left", "front right", "rear left", "rear right"]
const sensor_noise = 0.3

// Heading matters most, so surge and sway give way together before yaw does.
const axes: List<Axis> = [
  Axis { priority: 1, noise: sensor_noise },  // Surge, in N
  Axis { priority: 1, noise: sensor_noise },  // Sway, in N
  Axis { priority: 2, noise: sensor_noise },  // Yaw, in N m
]

const thrusters: List<Actuator> = [
  Actuator { effect: [28.0, 28.0, 9.0], low: -0.8, high: 1.0 },
  Actuator { effect: [28.0, -28.0, -9.0], low: -0.8, high: 1.0 },
  Actuator { effect: [28.0, -28.0, 9.0], low: -0.8, high: 1.0 },
  Actuator { effect: [28.0, 28.0, -9.0], low: -0.8, high: 1.0 },
]

// Stands in for the real thrusters and sensors.
type Vehicle { strengths: List<F64>, rng: random.Rng }

fn Vehicle.drive(edit self, commands: [F64]) -> List<F64> {
  var measured = List.filled_by(axes.size, _ => sensor_noise * @rng.normal())
  for i, thruster in thrusters {
    for axis, effect in thruster.effect { measured[axis] += effect * @strengths[i] * commands[i] }
  }

  measured
}

fn columns(values: [F64]) -> Text {
  // Adding 0 turns -0 into 0.
  values.map(value => (value.round_to(2) + 0.0).to_fixed(2).pad_start(7)).join("")
}

fn report(cycle: Int, answer: Allocation, strengths: [F64]) {
  cells = [answer.commands[..], strengths, answer.unmet[..]].map(columns).join("  |")
  Console.print("{"{cycle}".pad_start(5)}  |{cells}")
}

fn main() {
  var allocator = Allocator.new(axes, thrusters)
  var vehicle = Vehicle { strengths: [1.0, 1.0, 1.0, 1.0], rng: random.new(1) }

  Console.print("cycle  |   commands                   |   estimated strengths        |   unmet")
  for cycle in 0..200 {
    if cycle == 45 {
      Console.print("Weed fouls the {names[1]} thruster.")
      vehicle.strengths[1] = 0.05
    }

    if cycle == 175 {
      Console.print("The pilot asks for more surge than three thrusters have.")
    }

    surge = if cycle < 175 { 40.0 } else { 90.0 }
    answer = allocator.allocate([surge, 8.0 * (F64(cycle) / 15.0).sin(), 2.0])
    if cycle % 10 == 0 { report(cycle, answer, allocator.strengths()) }

    _ = allocator.observe(answer.commands, vehicle.drive(answer.commands))

    // A suspect's share has already moved to the rest, so there's no hurry. Wait until it's plain.
    for suspect in answer.suspects {
      if suspect.strength + 2.0 * suspect.uncertainty < 0.3 {
        Console.print("The {names[suspect.actuator]} thruster has failed, and is switched off.")
        allocator.mark_failed(suspect.actuator)
      }
    }
  }
}
