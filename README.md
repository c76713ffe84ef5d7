# effort
A Stet package for machines with more actuators than directions to control, such as underwater vehicles, ventilation systems and motion rigs. It turns a wanted force or flow on each axis into a command for each actuator. From what you then measure, it learns which actuators have weakened, and shifts their share to the rest.

Add it with `stet add PATH-TO-THIS-FOLDER control/effort`.

```stet
import control/effort { Actuator, Allocator, Axis }

fn main() {
  // Air for a lab and an office. The lab comes first, and the middle fan feeds both.
  rooms = [Axis { priority: 2, noise: 1.0 }, Axis { priority: 1, noise: 1.0 }]
  fans = [
    Actuator { effect: [100.0, 0.0], low: 0.0, high: 1.0 },
    Actuator { effect: [100.0, 100.0], low: 0.0, high: 1.0 },
    Actuator { effect: [0.0, 100.0], low: 0.0, high: 1.0 },
  ]

  var allocator = Allocator.new(rooms, fans)
  for _ in 0..100 {
    commands = allocator.allocate([80.0, 50.0]).commands
    // Send the commands, let the flows settle, and read the sensors. Here, fan 0 is dead.
    measured = [100.0 * commands[1], 100.0 * (commands[1] + commands[2])]
    _ = allocator.observe(commands, measured)
  }

  for suspect in allocator.suspects() {
    // A sound actuator can be suspected for a while, so only switch off one that's plainly gone.
    if suspect.strength + 2.0 * suspect.uncertainty < 0.3 { allocator.mark_failed(suspect.actuator) }
  }

  answer = allocator.allocate([80.0, 50.0])
  Console.print("{answer.commands.map(command => command.round_to(2))}")  // [0, 0.8, 0]
  Console.print("The office gets {-answer.unmet[1].round()} too much.")  // 30, for the lab's sake
}
```

demo/main.stet follows a vehicle that loses a thruster. Run it with `stet build demo/main.stet -o tmp/demo && tmp/demo`.

## Actuators that take time to move
Real drives ramp, and thrust lags behind its command. Describe that with rates and a lag, and use `step` and `observe_step` in place of `allocate` and `observe`.

```stet
import control/effort { Actuator, Allocator, Axis }

fn main() {
  // The first thruster takes 2 s to get to full thrust, and 1 s to stop. Both lag by 0.3 s.
  quick = Actuator { effect: [10.0], low: -1.0, high: 1.0, lag: 0.3 }
  slow = Actuator { ..quick, speed_up_rate: 0.5, slow_down_rate: 1.0 }
  var allocator = Allocator.new([Axis { priority: 1, noise: 0.1 }], [slow, quick])

  var thrust = 0.0
  for _ in 0..10 {
    commands = allocator.step([8.0], 0.1).commands
    Console.print("{commands.map(command => command.round_to(2))}")  // [0.05, 0.75] to [0.4, 0.4]

    // Send the commands, wait for 0.1 s, and read the sensors. Here, both thrusters are sound.
    thrust += (1.0 - (-0.1 / 0.3).exp()) * (10.0 * (commands[0] + commands[1]) - thrust)
    _ = allocator.observe_step([thrust])
  }
}
```

- **Rates** are in command units per second. `speed_up_rate` is for moving away from neutral, `slow_down_rate` is for moving toward it, and one that's left out restricts nothing.
- **An actuator's reach** is every command within its limits that it can get to from its last one, in the step's seconds. To cross neutral, it slows down first, and speeds up in the time that's left. Commands are chosen within the reaches by the same rules as in `allocate`, so don't clip them afterward.
- **A marked actuator** gets neutral at once, whatever its rates, and ramps from its last command when it's put back.
- **An output** is the command that an actuator is really acting at. In each step, it closes the fraction `1 - exp(-seconds / lag)` of its distance to the command. Lag changes no command, and `predicted` and `unmet` are about the commands.
- **`observe_step`** compares the measurements with what the outputs would deliver. An actuator that's marked, or whose last command is neutral, keeps its estimate even while its output runs down.
- **Nothing is learned from an axis while a marked actuator is running down on it,** since nobody can tell whether it coasts or has stopped dead. That's while it has a lag, its output is over 1e-4 of its longer travel from neutral, and that output would deliver more than the axis's noise at its estimated strength. So **a second failure on that axis is found that much later,** by up to about 9 times the lag. `observe_step` still returns the difference there, and learns from the other axes.

## Holding an actuator by hand
To give one actuator a command of your own, hold it there. If you overwrite its command afterward instead, nothing makes up for the difference.

```stet
import control/effort { Actuator, Allocator, Axis }

fn main() {
  fan = Actuator { effect: [10.0], low: 0.0, high: 1.0 }
  var allocator = Allocator.new([Axis { priority: 1, noise: 0.1 }], [fan, fan, fan])

  allocator.hold(0, 0.8)
  Console.print("{allocator.allocate([12.0]).commands.map(c => c.round_to(2))}")  // [0.8, 0.2, 0.2]

  allocator.release(0)
  Console.print("{allocator.allocate([12.0]).commands.map(c => c.round_to(2))}")  // [0.4, 0.4, 0.4]
}
```

- **A held actuator gets exactly its command,** whatever the request, and probing doesn't sway it. The rest bring the total as close to the request as they can, even by pushing against it.
- **A mark outranks a hold.** A marked actuator gets neutral, and its hold takes effect when it's put back. Only `release` ends a hold.
- **Rates outrank a hold too.** In steps, a held actuator ramps from its last command as fast as its rates allow, and the rest work around where it has got to.
- **It's learned from and suspected like any other.** But while its command and the request are both steady, **its loss may be blamed on the others.** The total is still learned. To try out a suspect, vary the command that it's held at, or the request. With two or more held, varying the request may not find which of them died.

## The calls
An actuator delivers `effect[axis] * strength * (command - neutral)` on each axis. Its strength starts at 1, and `neutral` is 0 unless you set it. Axes and actuators are known by their positions.

| Call | What it does |
|-|-|
| `Allocator.new(axes, actuators, learning)` | Checks the description. `learning` may be left out. rig.stet explains each field. |
| `allocate(request)` | Returns the `commands`, what they're `predicted` to deliver, the `unmet` part and the `suspects`. It changes nothing. |
| `observe(commands, measured)` | Updates the estimates, and returns the measurements less their prediction. |
| `step(request, seconds)` | Returns what `allocate` does, with commands that can be reached in the seconds that they'll be in effect. It moves the last commands and the outputs on. |
| `observe_step(measured)` | Does what `observe` does, for measurements taken at the end of the latest step. |
| `last_commands()`, `outputs()` | Return each actuator's last command and its output. Both start at neutral. |
| `set_commands(commands)` | Sets both of those, for a machine that's already running. |
| `strengths()`, `suspects()` | Return the estimates, and the actuators that seem to have failed. |
| `mark_failed(i)`, `mark_working(i)`, `is_failed(i)` | Keep an actuator at neutral, put it back, and say which it is. |
| `hold(i, command)`, `release(i)`, `held_at(i)` | Hold an actuator at a command within its limits, end that, and return the command, or none if it isn't held. |
| `reset_strength(i, strength)` | Starts an estimate over, at 1 after a repair, or at a value that you saved. |

`allocate` and `observe` ignore rates and lags. A bad description fails with a `SetupError`, and any other bad call with a `Refusal`.

## Using it well
- **Priorities are strict,** and the higher number wins. A lower axis gives up any amount for the least gain on a higher one. For a compromise, give axes the same priority, and weights.
- **Weights only decide who gives way when one axis has to.** No spread is too wide for a light axis to be served when that's free. But an axis whose weighted range is under about 1e-90 of a peer's is weighted as if it were that size, so weights don't decide between two such axes.
- **Give real limits.** They set the scale of an actuator's effort, and there's no way to say "no limit". An actuator is refused if its longer travel, from neutral to a limit, is 1e9 or more. Limits that are under that but far too wide still make a failure slow to find.
- **Err high on `noise`.** Whatever it doesn't cover is blamed on the actuators. Subtract steady loads such as buoyancy or drag from a measurement, pair it with the commands that caused it, and skip `observe` while the power or a sensor is off.
- **The model is linear.** If thrust goes with the square of speed, let the command be thrust, and convert it afterward.
- **Commands may sway under a steady request.** While an actuator looks weaker than it was, or than described, work is shifted back and forth to find out which one it is, with no change to the prediction apart from stray effects. `Learning { probing: false }` turns that off.
- **Actuators that always move together can't be told apart,** as with identical fans that are all at full power, or aren't probed. Their total is still learned, but the blame may fall on any of them or none, and `uncertainty` stays high.
- **A suspect is only a suspect.** Even the example's test for one that's plainly gone picked a sound actuator in about 1 of 500 simulated rigs, in the worst of the settings tried.
- **One that's seldom run can take the blame when another dies.** So when an observation makes an actuator a suspect, every other suspect that's unused in it keeps its estimate, but goes back to an `uncertainty` of 0.2. Sound or dead, **it may stay a suspect until it has run again,** and won't look plainly gone until then. Before the one that died is found, it can still have a low `uncertainty`.

These are limits on what's learned:
- **An actuator that sticks on isn't reported,** and its excess doesn't show as unmet. Only the difference that an observation returns shows it.
- **A `drift` of 0 all but ends learning.**
- **An actuator whose work is under the noise is very slow to be found.**
- **One that recovers by itself can look plainly gone** until it's given real work.

On one core, bench/main.stet takes about 25 µs for a cycle of 6 axes and 8 actuators at their limits, 9 ms for 20 and 100, and 0.5 s for 50 and 500. A request that's easy to meet is 3 to 70 times quicker. A step in which the rates matter solves twice, and takes up to about twice those times, even for an easy request. Many one-way actuators are the slow case, when each axis has its own priority and most ask for 0. That has taken 0.1 s for 40 axes and 80 actuators, and 15 s for 100 and 200.

## What's proved
The proofs don't show that the commands come close to your request, or that the estimates are right. Both are only tested.

- No call panics, short of running out of memory, and `allocate`, `observe`, `step` and `observe_step` always end.
- Every command and output is within its actuator's limits, and so is never NaN.
- An actuator that's marked as failed gets exactly its neutral value, and only `mark_failed` and `mark_working` change a mark.
- A held actuator that isn't marked gets exactly its held command from `allocate`. From `step`, it gets the command within its reach that's nearest to that. Neither depends on the request.
- Nothing is held at first, and only `hold` and `release` change a hold, for the actuator that they name. Holding one that wasn't held, and then releasing it, leaves the allocator exactly as it was.
- In a step, no unmarked actuator's command moves faster than its rates allow, as worked out in floats.
- A step gives exactly `allocate`'s commands if no actuator has a rate, or if those are the last commands already.
- A step's commands become the last commands, and each output moves to somewhere between where it was and its command. With no lag it equals the command. Only `step` and `set_commands` change either.
- `observe` and `observe_step` never change the estimate of an actuator whose command is neutral, or that's marked as failed. The only other call that changes an estimate is `reset_strength`, for the actuator that it names.
- While a marked actuator is running down on an axis, what `observe_step` is told of that axis makes no difference to the allocator.
- When an observation makes an actuator a suspect, every suspect that's unused in it is left as uncertain as a new actuator.
- Every estimate starts at 1, and is always from 0.001 to 2.
- `predicted` follows the formula above at the estimated strengths, and `unmet` is the request less `predicted`. `observe` returns the measurements less the same prediction, made before it learns, and `observe_step` does so for the outputs.
- The suspects are exactly the unmarked actuators whose estimates are below `suspect_below`, in order and with those estimates.
- `Allocator.new` accepts exactly the descriptions whose sizes match, whose numbers are in range and whose travels are all under 1e9.
- Every other call refuses invalid arguments, apart from `is_failed` and `held_at`, which refuse nothing. Valid arguments are accepted, unless `allocate` or `step` fails with `:unsolved`. A call that's refused changes nothing.
- A request is set out for the solver with each axis once, in order of priority, and with its own weight. It uses the estimated strengths and the effects as described, with 0 for each stray one.

## What's only tested
- That a request is met if it can be, that the others make up for a held actuator, that lower priorities give way first, that no axis is missed when it could come closer at no cost to its own or a higher priority, and that the commands are otherwise those of least effort. These are about the rig with its stray effects taken as 0.
  - `allocate` and `step` are compared with a model in exact arithmetic, on small rigs with weights, neutrals, uneven limits, marks, holds and learned strengths. For `allocate`, that's in units from 1e-286 to 1e24. Large rigs are only checked for consistency.
  - `allocate` is also compared with that model on eight-rotor aircraft, with weights up to 1e15 apart, and with actuators 1000 times apart in size, some of them dead. With weights up to 1e300 apart, each axis is asked for again by itself, and mustn't come closer for free.
  - On rigs with faint effects, the highest axes have to get whatever can be delivered of them, and the top two have to come as close as they would alone. The first of those is also tried with holds, and in steps, with reaches down to 1e-14 of a travel.
  - A `tested claim` on `allocate` and on `step` says that no actuator, moved alone within its reach, could do noticeably more for the highest axes that it affects. It allows a miss of about 3e-5 of their range, and more if the request is far out of reach. It's tried on many of the calls that the tests make, and never in your program.
- That putting stray effects where a rig has zeros changes no command, at the same marks, holds, estimates and last commands.
- That a step that's repeated arrives at `allocate`'s commands.
- That the rounding in a reach is small, and that an output closes the right fraction of its distance.
- That with no lags, `observe_step` learns exactly what `observe` does from the last commands.
- That `allocate` and `step` never fail with `:unsolved`, which they would if the arithmetic overflowed or the search didn't end in time. They're tried on numbers of every allowed size.
- That estimates find the true strengths, even of an actuator that's seldom used, and ride out noise, glitches and long steady spells. `observe` and `observe_step` are compared with a plain Kalman filter, and run on simulated machines, but on no real hardware.
- Which error a bad call gets, and that `uncertainty` is from 0 to 0.2.

## What's checked at run time
None of these has been seen to happen. An update that came out as NaN would leave the estimate as it was, an output that rounded past either end of its way would be put at its command, and probing would leave an actuator alone if it was about to sway its share by more than half.

## Stray effects
An actuator's influence on an axis is its effect times its longer travel. The strongest actuator on an axis is the one with the greatest influence as the rig was described, even if it has since weakened, or been marked or held. An effect is stray if it's **under 1e-6 of the strongest actuator's,** both as an effect and as an influence. That covers cos(90°) in single precision, which is 4e-8.

Commands are chosen as if each stray effect were 0. So a real effect that small goes unused, even when it's all that's left, and a request may be missed by what the stray effects deliver. `predicted`, `unmet` and `observe` use every effect as it was described, so `unmet` shows that miss.

An effect that isn't stray counts in full, however much it costs a lower axis. That includes rounding error that a long travel makes up for, and any effect on an axis that has nothing but rounding errors. So **write 0 for an effect that should be 0,** where you can.

## Where precision runs out
The solver takes an influence for rounding error if, at the estimated strengths, it's under 1e-11 of the greatest in use on its axis. So an actuator can go unused beside one whose effect and travel are both far larger. Close to that ratio, it can count for one request and not for the next. A held actuator's influence doesn't hide another's in that way, but a difference of under about 1e-11 of what it delivers may not be made up.

With stray effects taken as 0, the tests find a possible request met to 1e-8 of each axis's range, and a higher axis may give up 1e-10 of its range for that. In a step, that's still the range between the limits, however short the reaches are.

Commands that differ by only about 1e-11 of an axis's range look alike to the solver. So where the answer hangs on so little, as it can through a chain of faint effects, the commands may not be those of least effort, and a lower axis can gain or lose by it. A repeated step can then stop short of `allocate`'s commands, or sway near them. And a command is a float, so it can't ramp by less than about 1e-16 of its size, or of its neutral, in a step.
