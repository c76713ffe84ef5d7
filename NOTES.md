# Notes

## Open questions about the spec
- **Who marks an actuator as failed?** The caller does. The package only lists suspects, since a bad sensor can make a good actuator look dead.
- **Can two axes have the same priority?** Yes. They share a shortfall by weighted least squares.
- **What counts as unused?** An actuator whose command is exactly its neutral value, or that is marked as failed. After a step that's its last command, even while its output runs down.

## Rules that must always hold
1. No actuator is ever told to go past its limits.
2. An actuator that I marked as failed gets exactly its neutral value, until I say that it works.
3. A request that can be met is met. If it can't be, no axis gives up anything for one of lower priority, and none is missed when it could come closer at no cost to any of its own or a higher priority. In a step, it can be met if commands within reach can meet it. With actuators held, it can be met if the others can make up the difference. This is about the rig with its stray effects taken as 0, and an influence under 1e-11 of another's may go unused.
4. The unmet part is my request, less what the commands are predicted to deliver.
5. An actuator's strength estimate never changes while it sits unused, unless I set it myself.
6. An actuator that weakens is found out, and its share moves to the rest. But while a held actuator's command and the request are both steady, its loss may be blamed on the others. README.md gives the other limits on this.
7. A call that is refused changes nothing.
8. No call panics.
9. Putting stray effects where a rig has zeros changes no command, at the same marks, holds, estimates and last commands.
10. A description is accepted exactly when its sizes match, its numbers are in range, and every actuator's longer travel is under 1e9.
11. In a step, no unmarked actuator's command moves faster than its rates allow, to within rounding.
12. With no rates given, a step's commands are exactly an ordinary allocation's.
13. One step, repeated with nothing between, arrives at the ordinary allocation's commands and stays there, to within rounding or the solver's resolution.
14. A held actuator gets exactly the command that it's held at, except that a mark outranks a hold, and in steps it ramps there. Its command never depends on the request.
15. Holding an actuator and then releasing it, with nothing between, changes no later answer, if it wasn't held before.
16. Nothing but a release ends a hold. Neither a hold nor a release changes an estimate, a mark, a last command or an output.
17. Among commands that come equally close to a request, the ones chosen have the least sum of squared efforts, apart from probing. An effort is a command's distance from neutral, as a fraction of the actuator's longer travel. So a weaker actuator is worked less.
18. Observing a step learns nothing from an axis on which a marked actuator is still running down.
19. When an observation makes an actuator a suspect, every other suspect that's unused in it keeps its estimate, and is left as uncertain as a new actuator.

## Other rules
- Of actuators with the same influence on an axis, the first that's listed is the strongest.
- Only work that stands out from an axis's noise counts toward finding that an actuator has changed. One that's run now and then takes about as many uses to be found as one that runs all the time.
- A suspect stays in use until it's marked, and is driven to its limit if the others can't meet a request.
- A neutral value has to be within its actuator's limits, or rules 1 and 2 would conflict.
- Whatever is wrong with an actuator's limits or neutral, the error is `:bad_limits`, and its text asks for the real limits.
- Effects, limits, requests and measurements have to be from -1e30 to 1e30, so that their products fit in a float.
- No effect or weight is too small to be accepted, but an influence under about 1e-308 loses digits, as any float does.
- Nothing is learned from an axis while its noise, and what each actuator delivers on it, are all under about 1e-154.
- `observe` refuses a command that's outside its actuator's limits.
- `mark_working` keeps an actuator's estimate, and `reset_strength` keeps its mark.
- While all of an actuator's axes are passed over by rule 18, its uncertainty stays as it is too.
- Marking an actuator leaves its last command and its output alone until the next step. So if it's put back before then, it ramps from where it was.
- A marked actuator's last command can be set to any value within its limits. It gets neutral in the next step.
- Observing a step is allowed before the first one, and more than once. Each time, it goes by the last commands and the outputs as they stand.
- With no speed-up rate, an actuator that takes the whole step to slow down to neutral can also cross it, as far as its limit. At that tie, rounding can decide whether it crosses in this step or the next.
- When a request is at the very edge of what's possible, an actuator with about 1e-10 of another's influence, or a chain of two at 1e-6, can stop short of its ordinary command in repeated steps, or sway near it. That changes an axis by about 1e-11 of its range, though a lower axis can gain or lose more by it.
- The others don't make up for a held actuator's stray effects, as rule 9 requires.
- `set_commands` and `observe` accept any command within a held actuator's limits, and not just the one that it's held at.
- A marked actuator can still be held and released, and reads as held.
- An actuator that doesn't exist reads as not held.
