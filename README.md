# effort
This Stet package is for machines with more actuators than directions to control, such as underwater vehicles, ventilation systems and motion rigs. It turns a wanted force or flow on each axis into a command for each actuator. From what you then measure, it learns which actuators have weakened, and shifts their share to the rest.

It's proved that no command breaks its limits, that an actuator you mark as failed gets its neutral value, and that an unused one keeps its estimate. That the commands meet your request, and that the estimates are right, is only tested. Read its [limits](#limits) before you rely on it.

## Getting started
In your project, run `stet add PATH-TO-THIS-FOLDER control/effort`. Then save this as src/main.stet, and run `stet run`.

```stet
import control/effort { Actuator, Allocator, Axis }

fn main() {
  // Air for a lab and an office. The lab comes first, and the middle fan feeds both.
  rooms = [Axis { priority: 2, noise: 1.0 }, Axis { priority: 1, noise: 1.0 }]
  fans = [
    Actuator { effect: [100.0, 0.0], low: 0.0, high: 1.0 },
    Actuator { effect: [100.0, 100.0], low: 0.0, high: 1.0 },
    Actuator { effect: [0.0, 100.0], low: 0.0, high: 1.0 },
  ]

  var allocator = Allocator.new(rooms, fans)
  for _ in 0..100 {
    commands = allocator.allocate([80.0, 50.0]).commands
    // Send the commands, let the flows settle, and read the sensors. Here, fan 0 is dead.
    measured = [100.0 * commands[1], 100.0 * (commands[1] + commands[2])]
    _ = allocator.observe(commands, measured)
  }

  for suspect in allocator.suspects() {
    is_plainly_gone = suspect.strength + 2.0 * suspect.uncertainty < 0.3
    if is_plainly_gone { allocator.mark_failed(suspect.actuator) }
  }

  answer = allocator.allocate([80.0, 50.0])
  Console.print("{answer.commands.map(command => command.round_to(2))}")  // [0, 0.8, 0]
  Console.print("The office gets {-answer.unmet[1].round()} too much.")  // 30, for the lab's sake
}
```

A **suspect** is an unmarked actuator whose estimated strength is below `suspect_below`, which is 0.5 unless you set it. A sound actuator can be a suspect for a while, so only mark one that's **plainly gone**, which means that its `strength` plus twice its `uncertainty` is under 0.3.

For a longer example, run `stet build demo/main.stet -o tmp/demo && tmp/demo` in this folder. It follows a vehicle that loses a thruster.

## Describing your machine
A machine, or **rig**, is a list of axes and a list of actuators, which are known by their positions. An actuator delivers `effect[axis] * strength * (command - neutral)` on each axis. Its strength starts at 1, and `neutral` is 0 unless you set it. Its **travel** is the distance from neutral to its farther limit.

- **Priorities are strict,** and the higher number wins. A lower axis gives up any amount for the least gain on a higher one. For a compromise, give axes the same priority. Their weights then decide which gives way when one has to.
- **Give real limits,** since the work is spread by **effort**, which is the fraction of its travel that an actuator uses.
- **Err high on `noise`,** since whatever it doesn't cover is blamed on the actuators. Subtract steady loads such as buoyancy or drag from a measurement, pair it with the commands that caused it, and skip `observe` while the power or a sensor is off.
- **Write 0 for an effect that should be 0,** and not a rounded cos(90°).
- **Commands may sway under a steady request.** While an actuator looks weaker than it was, or than described, the package probes by shifting work back and forth. That doesn't change the prediction, apart from [stray effects](#stray-effects). `Learning { probing: false }` turns it off.

## The calls
| Call | What it does |
|-|-|
| `Allocator.new(axes, actuators, learning)` | Checks the description. `learning` may be left out. rig.stet explains each field. |
| `allocate(request)` | Returns the `commands`, what they're `predicted` to deliver, the `unmet` part and the `suspects`. It changes nothing. |
| `observe(commands, measured)` | Updates the estimates, and returns the measurements less their prediction. |
| `step(request, seconds)`, `observe_step(measured)` | Do the same for actuators that take time to move. |
| `last_commands()`, `outputs()`, `set_commands(commands)` | Read where the steps have got to, or set both for a machine that's already running. Both start at neutral. |
| `strengths()`, `suspects()` | Return the estimates and the suspects. |
| `mark_failed(i)`, `mark_working(i)`, `is_failed(i)` | Keep an actuator at neutral, put it back, and say which it is. |
| `hold(i, command)`, `release(i)`, `held_at(i)` | Hold an actuator at a command within its limits, end that, and return the command, if any. |
| `reset_strength(i, strength)` | Starts an estimate over, at 1 after a repair, or at a value that you saved. |

A bad description fails with a `SetupError`, and any other bad call with a `Refusal`.

## Actuators that take time to move
Real drives ramp, and thrust lags behind its command. Describe that with rates and a lag, and use `step` and `observe_step`, since `allocate` and `observe` ignore them. Give a step the seconds that its commands will be in effect, and measure at its end.

```stet
import control/effort { Actuator, Allocator, Axis }

fn main() {
  // The first thruster takes 2 s to get to full thrust, and 1 s to stop. Both lag by 0.3 s.
  quick = Actuator { effect: [10.0], low: -1.0, high: 1.0, lag: 0.3 }
  slow = Actuator { ..quick, speed_up_rate: 0.5, slow_down_rate: 1.0 }
  var allocator = Allocator.new([Axis { priority: 1, noise: 0.1 }], [slow, quick])

  var thrust = 0.0
  for _ in 0..10 {
    commands = allocator.step([8.0], 0.1).commands
    Console.print("{commands.map(command => command.round_to(2))}")  // [0.05, 0.75] to [0.4, 0.4]

    // Send the commands, wait for 0.1 s, and read the sensors. Here, both thrusters are sound.
    thrust += (1.0 - (-0.1 / 0.3).exp()) * (10.0 * (commands[0] + commands[1]) - thrust)
    _ = allocator.observe_step([thrust])
  }
}
```

- **Rates** are in command units per second. `speed_up_rate` is for moving away from neutral, `slow_down_rate` is for moving toward it, and one that's left out restricts nothing.
- **An actuator's reach** is every command within its limits that it can get to in the step. To cross neutral, it slows down first, and speeds up in the time that's left. Commands are chosen within the reaches, so don't clip them afterward.
- **An output** is the command that an actuator is really acting at, and `observe_step` compares the measurements with what the outputs would deliver. In each step, an output closes the fraction `1 - exp(-seconds / lag)` of its distance to the command. Lag changes no command, and `predicted` and `unmet` are about the commands.
- **A marked actuator** gets neutral at once, whatever its rates, and ramps from its last command when it's put back.

## Holding an actuator by hand
To give one actuator a command of your own, hold it there. If you overwrite its command afterward instead, nothing makes up for the difference.

```stet
import control/effort { Actuator, Allocator, Axis }

fn main() {
  fan = Actuator { effect: [10.0], low: 0.0, high: 1.0 }
  var allocator = Allocator.new([Axis { priority: 1, noise: 0.1 }], [fan, fan, fan])

  allocator.hold(0, 0.8)
  Console.print("{allocator.allocate([12.0]).commands.map(c => c.round_to(2))}")  // [0.8, 0.2, 0.2]

  allocator.release(0)
  Console.print("{allocator.allocate([12.0]).commands.map(c => c.round_to(2))}")  // [0.4, 0.4, 0.4]
}
```

A held actuator gets exactly its command until you release it, and the rest work around it, even by pushing against it. It's learned from and suspected like any other. In steps, it ramps to its command as fast as its rates allow. If it's marked it gets neutral, and its hold takes effect when it's put back.

## Limits
### Describing a machine
- The model is linear. If thrust goes with the square of speed, let the command be thrust, and convert it afterward.
- There's no way to say "no limit", and a travel of 1e9 or more is refused. Limits that are under that but far too wide make a failure slow to find.
- No spread of weights is too wide for a light axis to be served when that's free. But an axis whose weighted range is under about 1e-90 of a peer's is weighted as if it were that size, so weights don't decide between two such axes.

### Failures that are missed or found late
- An actuator that sticks on isn't reported, and its excess doesn't show as unmet. Only the difference that an observation returns shows it.
- An actuator whose work is under the noise is very slow to be found.
- A `drift` of 0 all but ends learning.
- `observe_step` learns nothing from an axis while a marked actuator is **running down** on it, since nobody can tell whether it coasts or has stopped dead. That's while it has a lag, its output is over 1e-4 of its travel from neutral, and that output would deliver more than the axis's noise at its estimated strength. So a second failure on that axis is found later, by up to about 9 times the lag.

### Blame that falls on the wrong actuator
- Even a sound actuator can look plainly gone. That happened in about 1 of 500 simulated rigs, in the worst of the settings tried. The figure dates from before the latest changes to learning, and hasn't been measured again.
- Actuators that always move together can't be told apart, as with identical fans that are all at full power, or aren't probed. Their total is still learned, but the blame may fall on any of them or none, and `uncertainty` stays high.
- While a held actuator's command and the request are both steady, its loss may be blamed on the others, though the total is still learned. To find out, vary either one. With two or more held, varying the request may not be enough.
- An actuator that's seldom run can take the blame when another dies, and can look plainly gone until that one is found. So when an observation makes a new suspect, every suspect that's unused in it goes back to an `uncertainty` of 0.2. Sound or dead, it may stay a suspect until it runs again, and won't look plainly gone until then.
- An actuator that recovers by itself can look plainly gone until it's given real work.

### Stray effects
An actuator's **influence** on an axis is its effect times its travel. The strongest actuator there is the one with the greatest influence as the rig was described, even if it has since weakened, or been marked or held. An effect is **stray** if it's under 1e-6 of the strongest actuator's, both as an effect and as an influence. That covers cos(90°) in single precision.

- Commands are chosen as if each stray effect were 0, so a real effect that small goes unused, even when it's all that's left. `predicted`, `unmet` and `observe` use every effect, so `unmet` shows any miss that stray effects cause.
- An effect that isn't stray counts in full, however much it costs a lower axis. That includes rounding error that a long travel makes up for, and any effect on an axis that has nothing but rounding errors.

### Precision
- Apart from stray effects, the tests find a possible request met to 1e-8 of each axis's range, and a higher axis may give up 1e-10 of its range for that. In a step, that's still the range between the limits, however short the reaches are.
- An influence can go unused if, at the estimated strengths, it's under 1e-11 of the greatest in use on its axis. Close to that ratio, it can count for one request and not for the next. A held actuator doesn't hide another in that way, but a difference of under about 1e-11 of what it delivers may not be made up.
- Commands that differ by only about 1e-11 of an axis's range look alike to the solver. That can happen at the very edge of what's possible, with one influence at about 1e-10 of another, or a chain of two at 1e-6. The commands may then not be those of least effort, a lower axis can gain or lose by it, and a repeated step can stop short of `allocate`'s commands or sway near them.
- A command is a float, so in a step it can't ramp by less than about 1e-16 of its size, or of its neutral.

## Speed
These are bench/main.stet's times for a cycle of allocating and observing, on one core.

| Axes | Actuators | An easy request | Actuators at their limits | A step in which the rates matter |
|-|-|-|-|-|
| 6 | 8 | 4 µs | 15 µs | 30 µs |
| 20 | 100 | 0.1 ms | 4 ms | 7 ms |
| 50 | 500 | 3 ms | 0.4 s | 0.6 s |

Such a step solves twice, and can take about that long even for an easy request. The slow case is many one-way actuators, when each axis has its own priority and most ask for 0. That has taken 0.1 s for 40 axes and 80 actuators, and 15 s for 100 and 200.

## What's proved
`stet prove` checks these for every input.

- No call panics, short of running out of memory, and allocating, stepping and observing always end.
- Invalid descriptions and arguments are refused, except by `is_failed` and `held_at`, which refuse nothing. Valid ones are accepted, unless `allocate` or `step` fails with `:unsolved`. A refused call changes nothing.
- Every command and output is within its actuator's limits.
- A marked actuator gets exactly its neutral value. Any other that's held gets its held command, or in a step the nearest within its reach.
- Only the calls that set and clear a mark or a hold change it. Making a new hold and then releasing it changes nothing.
- The solver is given each axis once, in order of priority, with its weight, the estimated strengths, and 0 for each stray effect.
- `predicted` follows the formula above at the estimated strengths, and `unmet` is the request less that. An observation returns the measurements less its prediction, made before it learns.
- In a step, no unmarked actuator's command moves faster than its rates allow, as worked out in floats. A step gives exactly `allocate`'s commands if there are no rates, or if those are the last commands already.
- A step's commands become the last commands, and each output moves toward its command, if at all, and never past it. With no lag, it gets there. Only `step` and `set_commands` change either.
- Every estimate starts at 1, and stays from 0.001 to 2. Only `reset_strength` changes the estimate of an unused actuator, which is one that's marked or whose command is neutral, even while its output runs down.
- `observe_step` learns nothing from an axis on which a marked actuator is running down.
- The suspects are exactly those defined above, in order. When an observation makes a new one, each that's unused in it is left as uncertain as a new actuator.

## What's only tested
`stet test` checks these on examples and on random rigs. Nothing has been tried on real hardware.

- With stray effects taken as 0, a request is met if it can be, the others make up for a held actuator, lower priorities give way first, and no axis is missed when it could come closer for free. Otherwise, the commands are those of least effort.
  - Small rigs are compared with a model in exact arithmetic. For `allocate`, that includes units from 1e-286 to 1e24, weights 1e15 apart, and actuators 1000 times apart in size. Large rigs, very faint effects, very short reaches and weights up to 1e300 apart get weaker checks.
  - On many of the tests' calls, a `tested claim` checks that no actuator, moved alone, could do more for the highest axes that it affects. It allows a miss of about 3e-5 of their range, and more for a request that's far too large.
- The estimates find the true strengths, even of an actuator that's seldom used, and ride out noise, glitches and long steady spells. They match a plain Kalman filter's, and `uncertainty` stays from 0 to 0.2.
- A repeated step arrives at `allocate`'s commands, the rounding in a reach is small, and an output closes the right fraction of its distance. With no lags, `observe_step` learns exactly what `observe` does.
- Stray effects in place of zeros change no command, at the same marks, holds, estimates and last commands.
- A bad call gets the right error. No input is known to fail with `:unsolved`, which would mean that the arithmetic overflowed or the search didn't end in time.

Three things are checked on every call, and have never been seen to go wrong. An update of NaN would leave the estimate as it was, an output that rounded out of its range would be put at its command, and probing would be skipped if it swayed a share by more than half.
