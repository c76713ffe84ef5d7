# effort
A Stet package for machines with more actuators than directions to control, such as underwater vehicles, ventilation systems and motion rigs. It turns a wanted force or flow on each axis into a command for each actuator. From what you then measure, it learns which actuators have weakened, and shifts their share to the rest.

Add it with `stet add PATH-TO-THIS-FOLDER control/effort`.

```stet
import control/effort { Actuator, Allocator, Axis }

fn main() {
  // Air for a lab and an office. The lab comes first, and the middle fan feeds both.
  rooms = [Axis { priority: 2, noise: 1.0 }, Axis { priority: 1, noise: 1.0 }]
  fans = [
    Actuator { effect: [100.0, 0.0], low: 0.0, high: 1.0 },
    Actuator { effect: [100.0, 100.0], low: 0.0, high: 1.0 },
    Actuator { effect: [0.0, 100.0], low: 0.0, high: 1.0 },
  ]

  var allocator = Allocator.new(rooms, fans)
  for _ in 0..100 {
    commands = allocator.allocate([80.0, 50.0]).commands
    // Send the commands, let the flows settle, and read the sensors. Here, fan 0 is dead.
    measured = [100.0 * commands[1], 100.0 * (commands[1] + commands[2])]
    _ = allocator.observe(commands, measured)
  }

  for suspect in allocator.suspects() {
    // A sound actuator can be suspected for a while, so only switch off one that's plainly gone.
    if suspect.strength + 2.0 * suspect.uncertainty < 0.3 { allocator.mark_failed(suspect.actuator) }
  }

  answer = allocator.allocate([80.0, 50.0])
  Console.print("{answer.commands.map(command => command.round_to(2))}")  // [0, 0.8, 0]
  Console.print("The office gets {-answer.unmet[1].round()} too much.")  // 30, for the lab's sake
}
```

demo/main.stet follows a vehicle that loses a thruster. Run it with `stet build demo/main.stet -o tmp/demo && tmp/demo`.

## The calls
An actuator delivers `effect[axis] * strength * (command - neutral)` on each axis. Its strength starts at 1, and `neutral` is 0 unless you set it. Axes and actuators are known by their positions.

| Call | What it does |
|-|-|
| `Allocator.new(axes, actuators, learning)` | Checks the description. `learning` may be left out. rig.stet explains each field. |
| `allocate(request)` | Returns the `commands`, what they're `predicted` to deliver, the `unmet` part and the `suspects`. It changes nothing. |
| `observe(commands, measured)` | Updates the estimates, and returns the measurements less their prediction. |
| `strengths()`, `suspects()` | Return the estimates, and the actuators that seem to have failed. |
| `mark_failed(i)`, `mark_working(i)`, `is_failed(i)` | Hold an actuator at neutral, put it back, and say which it is. |
| `reset_strength(i, strength)` | Starts an estimate over, at 1 after a repair, or at a value that you saved. |

A bad description fails with a `SetupError`, and any other bad call with a `Refusal`.

## Using it well
- **Priorities are strict,** and the higher number wins. A lower axis gives up any amount for the least gain on a higher one. For a compromise, give axes the same priority, and weights.
- **Err high on `noise`.** Whatever it doesn't cover is blamed on the actuators. Subtract steady loads such as buoyancy or drag from a measurement, pair it with the commands that caused it, and skip `observe` while the power or a sensor is off.
- **The model is linear.** If thrust goes with the square of speed, let the command be thrust, and convert it afterward.
- **Commands may sway under a steady request.** While an actuator looks weak, work is shifted back and forth to find out which one it is, with no change to the prediction. `Learning { probing: false }` turns that off.
- **Actuators that always move together can't be told apart,** as with identical fans that are all at full power, or aren't probed. Their total is still learned, but the blame may fall on any of them or none, and `uncertainty` stays high.

On one core, bench/main.stet takes about 10 µs for a cycle of 6 axes and 8 actuators at their limits, 6 ms for 20 and 100, and 0.4 s for 50 and 500. A request that's easy to meet is 3 to 50 times quicker.

## What's proved
- Every command is within its actuator's limits, and so is never NaN.
- An actuator that's marked as failed gets exactly its neutral value, and only `mark_failed` and `mark_working` change a mark.
- `observe` never changes the estimate of an actuator that's at neutral or marked as failed. The only other call that changes an estimate is `reset_strength`, for the actuator that it names.
- Every estimate is from 0.001 to 2.
- `unmet` is the request less `predicted`.
- The suspects are exactly the unmarked actuators whose estimates are below `suspect_below`.
- A call that's refused changes nothing, and only `allocate` could refuse valid arguments once an allocator is set up.

## What's only tested
- That a request is met if it can be, that lower priorities give way first, and that the work is spread evenly. The solver is compared with a model in exact arithmetic on small rigs, and checked for consistency on large ones.
- That `predicted` follows the formula above, and that `Allocator.new` accepts and refuses the right descriptions.
- That estimates find the true strengths, and ride out noise, glitches and long steady spells. These tests use simulated machines, and no real hardware.
- That no call panics, and that `allocate` answers a valid request. It fails with `:unsolved` if its arithmetic overflows, as with an effect of 1e-200, or if its search runs out of steps, which no test has seen.
