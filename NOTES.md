# Notes

## Open questions about the spec
- **Who marks an actuator as failed?** The caller does. The package only lists suspects, since a bad sensor can make a good actuator look dead.
- **Can two axes have the same priority?** Yes. They share a shortfall by weighted least squares.
- **What counts as unused?** An actuator whose command is exactly its neutral value, or that is marked as failed.
- **Which actuator is the strongest, when several have the same influence?** The first that's listed. If their effects differ, their order can decide whether another's effect is stray.
- **Does rule 3 cover an actuator whose influence is under 1e-11 of another's?** It's only kept to a fraction of the axis's range, so such an actuator goes unused, even if its effect isn't stray. Beside a fan with an effect of 1000 and limits of 0 and 9e8, one with an effect of 1 and limits of -1 and 1 doesn't meet a request of -0.5. `unmet` shows the miss.

## Rules that must always hold
1. No actuator is ever told to go past its limits.
2. An actuator that I marked as failed gets exactly its neutral value, until I say that it works.
3. A request that can be met is met. If it can't be, no axis gives up anything for one of lower priority. This is about the rig with its stray effects taken as 0.
4. The unmet part is my request, less what the commands are predicted to deliver.
5. An actuator's strength estimate never changes while it sits unused, unless I set it myself.
6. An actuator that weakens is found out, and its share moves to the rest.
7. A call that is refused changes nothing.
8. No call panics.
9. Putting stray effects where a rig has zeros changes no command, at the same marks and estimates.
10. A description is accepted exactly when its sizes match, its numbers are in range, and every actuator's longer travel is under 1e9.

## Other rules
- Among commands that come equally close to a request, the ones chosen have the least sum of squared efforts, apart from probing. An effort is a command's distance from neutral, as a fraction of the actuator's longer travel. So a weaker actuator is worked less.
- Only work that stands out from an axis's noise counts toward finding that an actuator has changed. One that's run now and then takes about as many uses to be found as one that runs all the time.
- A suspect stays in use until it's marked, and is driven to its limit if the others can't meet a request.
- A neutral value has to be within its actuator's limits, or rules 1 and 2 would conflict.
- Whatever is wrong with an actuator's limits or neutral, the error is `:bad_limits`, and its text asks for the real limits.
- Effects, limits, requests and measurements have to be from -1e30 to 1e30, so that their products fit in a float.
- No effect or weight is too small to be accepted, but an influence under about 1e-308 loses digits, as any float does.
- Axes of equal priority share one sum of squares, so one whose weighted range is far smaller than another's is served less precisely. One that's under about 1e-90 of the largest is weighted as if it were that size.
- Nothing is learned from an axis while its noise, and what each actuator delivers on it, are all under about 1e-154.
- `observe` refuses a command that's outside its actuator's limits.
- `mark_working` keeps an actuator's estimate, and `reset_strength` keeps its mark.
