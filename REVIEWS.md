# Reviews

## 2027-01-08, after holds were added
I tried the package through a caller of my own:
- About 450,000 allocations and steps against an independent model in 900-digit arithmetic, on small rigs with ties, twin and one-way actuators, weights, marks, holds, rates and dead actuators.
- About 70 simulated setups with a dead, recovered or reversed fan, under steady and varying requests, with holds, rates and lags.
- Timings for 1 axis and 1000 actuators, and up to 50 and 500, with and without holds. None took over 0.6 s.

### Bug: an actuator is left at full power for no gain, on a rig that has a dead one
NOTES.md says that of commands that come equally close, those with the least sum of squared efforts are chosen. In both cases, every noise is 0.1, all limits are -1 and 1, and the only earlier call is `reset_strength(1, 0.0)`. `allocate` and `step` give the same commands.

1. The priorities are [1, 2, 5], the effects are [0, -1, 2], [-1, 0, 1] and [0, -100, 200], and the request is [-1, 100, -200].
   - **Right:** [-0.009999, 0, -0.9999]. Actuator 2 is actuator 0 made 100 times stronger, so their efforts should be as 1 to 100. The squares add up to 1.00.
   - **Got:** [-1, 0, -0.99], which delivers the same, with squares that add up to 1.98. So a sound actuator runs at 100% where 1% is due. With half the request, it's still at -1.
2. The priorities are [0, 5, 1], the effects are [2000, -1000, -1000], [2, -1, -1] and [1, 3, 1], and the request is [1, 1, 0].
   - **Right:** about [0.0005, 0, 0.5].
   - **Got:** [0.000501, -1, 0.5], which delivers the same. The dead actuator runs in full reverse, only to be canceled by actuator 0.

No effect here is stray, and no influence is near README.md's limit of 1e-11 of another's. It's rare. Where actuators differed in size by 100 or 1000 times, about 1 request in 2000 had a command that was off by over 0.2. Where they differed by 10 times or less, none of 148,000 did.

### For the owner to decide
These follow from the rules as they're written, but could hurt a user. Unless it says otherwise, there's one axis with a noise of 0.1, each fan has an effect of 10 and limits of 0 and 1, and measurements are exact.
- **Marking a fan that has just seized can make a sound one look dead.** Two fans with a lag of 2 s run at the request [16], in steps of 0.02 s. After 1000 steps, fan 0 stops dead and is marked at once. Its output is still taken to be running down, so within 15 steps fan 1 is the only suspect, at 0.17. It recovers later. With noisy measurements, README.md's test for one that's "plainly gone" picked fan 1 in 10 of 20 such runs, which would switch off the last fan. README.md gives 1 in 500 for that mistake. Without the mark, it was 0 of 20.
- **With two fans held, varying the request doesn't find a dead one.** Of four fans, fan 0 is held at 0.4 and fan 1 at 0.8, and the request swings from 13 to 19. Fan 0 dies. After 2900 observations, the estimates are [0.84, 0.58, 1, 1], with no suspect. README.md warns of actuators that move together, but it also offers varying the request as a cure, and rule 6 only excepts a steady one.
- **A dead fan that's held under a steady request isn't reported,** as the ticket allows. With six fans, fan 0 held at 0.5 and the request [24], it ends with the highest estimate of all, 0.89 against 0.81.
- **A drift of 0 is accepted, and all but ends learning.** One of three fans dies after 1000 observations of the request [12]. After 4000 more, 8.2 is delivered, nothing is shown as unmet, and there's no suspect.
- **A fan whose work is under the noise is very slow to be found.** With an effect of 1, a noise of 1 and the request [0.4], one that died after 20,000 observations was still not a suspect 10,000 later.
- **A stray effect stays unused when it's all that's left.** With effects of 1e7 and 1, and the first marked, the request [0.5] gives [0, 0]. The miss does show as unmet.
