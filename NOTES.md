# Notes

## Open questions about the spec
- **Who marks an actuator as failed?** The caller does. The package only lists suspects, since a bad sensor can make a good actuator look dead.
- **Can two axes have the same priority?** Yes. They share a shortfall by weighted least squares.
- **What counts as unused?** An actuator whose command is exactly its neutral value, or that is marked as failed.
- **Should an actuator be allowed to have no limit?** It can't today. A limit such as 1e30 is accepted and taken literally, and then rules 3 and 6 break: beside a fan with limits of 0 and 1e30, one with limits of -1 and 1 is never used. Limits a million times too wide still keep rule 3, but a failure takes thousands of observations to find. The alternatives are to refuse rigs whose travels are that far apart, or to add a field for an actuator's typical travel.
- **Which actuator is the strongest, when several have the same influence?** The first that's listed. If their effects differ, their order can decide whether another's effect is stray.

## Rules that must always hold
1. No actuator is ever told to go past its limits.
2. An actuator that I marked as failed gets exactly its neutral value, until I say that it works.
3. A request that can be met is met. If it can't be, no axis gives up anything for one of lower priority. This is about the rig with its stray effects taken as 0.
4. The unmet part is my request, less what the commands are predicted to deliver.
5. An actuator's strength estimate never changes while it sits unused, unless I set it myself.
6. An actuator that weakens is found out, and its share moves to the rest.
7. A call that is refused changes nothing.
8. No call panics.
9. Putting stray effects where a rig has zeros changes no command, at the same marks and estimates.

## Other rules
- Among commands that come equally close to a request, the ones chosen have the least sum of squared efforts, apart from probing. An effort is a command's distance from neutral, as a fraction of the actuator's longer travel. So a weaker actuator is worked less.
- Only work that stands out from an axis's noise counts toward finding that an actuator has changed. One that's run now and then takes about as many uses to be found as one that runs all the time.
- A suspect stays in use until it's marked, and is driven to its limit if the others can't meet a request.
- A neutral value has to be within its actuator's limits, or rules 1 and 2 would conflict.
- Effects, limits, requests and measurements have to be from -1e30 to 1e30, so that their products fit in a float.
- No effect or weight is too small to be accepted, but an influence under about 1e-308 loses digits, as any float does.
- Axes of equal priority share one sum of squares, so one whose weighted range is far smaller than another's is served less precisely. One that's under about 1e-90 of the largest is weighted as if it were that size.
- Nothing is learned from an axis while its noise, and what each actuator delivers on it, are all under about 1e-154.
- `observe` refuses a command that's outside its actuator's limits.
- `mark_working` keeps an actuator's estimate, and `reset_strength` keeps its mark.
