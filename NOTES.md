# Notes

## Open questions about the spec
- **Who marks an actuator as failed?** The caller does. The package only lists suspects, since a bad sensor can make a good actuator look dead.
- **Can two axes have the same priority?** Yes. They share a shortfall by weighted least squares.
- **What counts as unused?** An actuator whose command is exactly its neutral value, or that is marked as failed. After a step that's its last command, even while its output runs down.
- **With no speed-up rate, can an actuator that takes the whole step to slow down to neutral also cross it?** Yes, as far as its limit, since speeding up takes it no time. So at that tie, rounding can decide whether it crosses in this step or the next.
- **Does rule 13 cover commands that the solver can barely tell apart?** Only in what they deliver. When a request is at the very edge of what's possible, an actuator with about 1e-10 of another's influence, or a chain of two at 1e-6, can stop short of its ordinary command or sway near it. That changes an axis by about 1e-11 of its range, though a lower axis can gain or lose more by it.

## Rules that must always hold
1. No actuator is ever told to go past its limits.
2. An actuator that I marked as failed gets exactly its neutral value, until I say that it works.
3. A request that can be met is met. If it can't be, no axis gives up anything for one of lower priority. In a step, it can be met if commands within reach can meet it. This is about the rig with its stray effects taken as 0, and an influence under 1e-11 of another's may go unused.
4. The unmet part is my request, less what the commands are predicted to deliver.
5. An actuator's strength estimate never changes while it sits unused, unless I set it myself.
6. An actuator that weakens is found out, and its share moves to the rest.
7. A call that is refused changes nothing.
8. No call panics.
9. Putting stray effects where a rig has zeros changes no command, at the same marks, estimates and last commands.
10. A description is accepted exactly when its sizes match, its numbers are in range, and every actuator's longer travel is under 1e9.
11. In a step, no unmarked actuator's command moves faster than its rates allow, to within rounding.
12. With no rates given, a step's commands are exactly an ordinary allocation's.
13. One step, repeated with nothing between, arrives at the ordinary allocation's commands and stays there, to within rounding.

## Other rules
- Among commands that come equally close to a request, the ones chosen have the least sum of squared efforts, apart from probing. An effort is a command's distance from neutral, as a fraction of the actuator's longer travel. So a weaker actuator is worked less.
- Of actuators with the same influence on an axis, the first that's listed is the strongest.
- Only work that stands out from an axis's noise counts toward finding that an actuator has changed. One that's run now and then takes about as many uses to be found as one that runs all the time.
- A suspect stays in use until it's marked, and is driven to its limit if the others can't meet a request.
- A neutral value has to be within its actuator's limits, or rules 1 and 2 would conflict.
- Whatever is wrong with an actuator's limits or neutral, the error is `:bad_limits`, and its text asks for the real limits.
- Effects, limits, requests and measurements have to be from -1e30 to 1e30, so that their products fit in a float.
- No effect or weight is too small to be accepted, but an influence under about 1e-308 loses digits, as any float does.
- Axes of equal priority share one sum of squares, so one whose weighted range is far smaller than another's is served less precisely. One that's under about 1e-90 of the largest is weighted as if it were that size.
- Nothing is learned from an axis while its noise, and what each actuator delivers on it, are all under about 1e-154.
- `observe` refuses a command that's outside its actuator's limits.
- `mark_working` keeps an actuator's estimate, and `reset_strength` keeps its mark.
- Marking an actuator leaves its last command and its output alone until the next step. So if it's put back before then, it ramps from where it was.
- A marked actuator's last command can be set to any value within its limits. It gets neutral in the next step.
- Observing a step is allowed before the first one, and more than once. Each time, it goes by the last commands and the outputs as they stand.
