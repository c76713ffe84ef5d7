# Notes

## Rules that must always hold
1. No actuator is ever told to go past its limits.
2. An actuator that I marked as failed gets exactly its neutral value, until I say that it works. The package never marks one itself, since a bad sensor can make a good actuator look dead.
3. A request that can be met is met. If it can't be, no axis gives up anything for one of lower priority, axes of the same priority share the shortfall by weighted least squares, and none is missed when it could come closer at no cost to any of its own or a higher priority. In a step, it can be met if commands within reach can meet it. With actuators held, it can be met if the others can make up the difference. This is about the rig with its stray effects taken as 0, and an influence under 1e-11 of another's may go unused.
4. The unmet part is my request, less what the commands are predicted to deliver.
5. An actuator's strength estimate never changes while it sits unused, unless I set it myself. It's unused if it's marked as failed, or if its command is exactly its neutral value. After a step that's its last command, even while its output runs down.
6. An actuator that weakens is found out, and its share moves to the rest. But while a held actuator's command and the request are both steady, its loss may be blamed on the others. README.md gives the other limits on this.
7. A call that is refused changes nothing.
8. No call panics.
9. Putting stray effects where a rig has zeros changes no command, at the same marks, holds, estimates and last commands.
10. A description is accepted exactly when its sizes match, its numbers are in range, and every actuator's longer travel is under 1e9.
11. In a step, no unmarked actuator's command moves faster than its rates allow, to within rounding.
12. One step, repeated with nothing between, arrives at the ordinary allocation's commands and stays there, to within rounding or the solver's resolution. With no rates given, every step gives exactly those commands.
13. A held actuator gets exactly the command that it's held at, whatever the request, until I release it. But a mark outranks a hold, and in steps it ramps there. Holding and releasing change nothing but the hold, so a new hold that's released at once changes no later answer.
14. Among commands that come equally close to a request, the ones chosen have the least sum of squared efforts, apart from probing. An effort is a command's distance from neutral, as a fraction of the actuator's longer travel. So a weaker actuator is worked less.
15. Observing a step learns nothing from an axis on which a marked actuator is still running down.
16. When an observation makes an actuator a suspect, every other suspect that's unused in it keeps its estimate, and is left as uncertain as a new actuator.

## Other rules
- Of actuators with the same influence on an axis, the first that's listed is the strongest.
- An actuator that's run now and then takes about as many uses to be found as one that runs all the time.
- A suspect stays in use until it's marked, and is driven to its limit if the others can't meet a request.
- A neutral value has to be within its actuator's limits, or rules 1 and 2 would conflict. Whatever is wrong with an actuator's limits or neutral, the error is `:bad_limits`, and its text asks for the real limits.
- Effects, limits, requests and measurements have to be from -1e30 to 1e30, so that their products fit in a float.
- No effect or weight is too small to be accepted. But an influence under about 1e-308 loses digits, as any float does, and nothing is learned from an axis while its noise, and what each actuator delivers on it, are all under about 1e-154.
- `observe` and `set_commands` accept exactly the commands that are within their actuators' limits, even for one that's marked or held.
- While all of an actuator's axes are passed over by rule 15, its uncertainty stays as it is too.
- Observing a step is allowed before the first one, and more than once. Each time, it goes by the last commands and the outputs as they stand.
- With no speed-up rate, an actuator that takes the whole step to slow down to neutral can also cross it, as far as its limit. At that tie, rounding can decide whether it crosses in this step or the next.
- A marked actuator can still be held and released, and reads as held. One that doesn't exist reads as not held.
