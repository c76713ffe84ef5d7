# Reviews
Each review describes the code of its day. The bugs below have since been fixed, and the owner's points are either fixed or given as limits in README.md.

## 2027-01-08, after holds were added
I tried the package through a caller of my own:
- About 450,000 allocations and steps against an independent model in 900-digit arithmetic, on small rigs with ties, twin and one-way actuators, weights, marks, holds, rates and dead actuators.
- About 70 simulated setups with a dead, recovered or reversed fan, under steady and varying requests, with holds, rates and lags.
- Timings for 1 axis and 1000 actuators, and up to 50 and 500, with and without holds. None took over 0.6 s.

### Bug: an actuator is left at full power for no gain, on a rig that has a dead one
NOTES.md says that of commands that come equally close, those with the least sum of squared efforts are chosen. In both cases, every noise is 0.1, all limits are -1 and 1, and the only earlier call is `reset_strength(1, 0.0)`. `allocate` and `step` give the same commands.

1. The priorities are [1, 2, 5], the effects are [0, -1, 2], [-1, 0, 1] and [0, -100, 200], and the request is [-1, 100, -200].
   - **Right:** [-0.009999, 0, -0.9999]. Actuator 2 is actuator 0 made 100 times stronger, so their efforts should be as 1 to 100. The squares add up to 1.00.
   - **Got:** [-1, 0, -0.99], which delivers the same, with squares that add up to 1.98. So a sound actuator runs at 100% where 1% is due. With half the request, it's still at -1.
2. The priorities are [0, 5, 1], the effects are [2000, -1000, -1000], [2, -1, -1] and [1, 3, 1], and the request is [1, 1, 0].
   - **Right:** about [0.0005, 0, 0.5].
   - **Got:** [0.000501, -1, 0.5], which delivers the same. The dead actuator runs in full reverse, only to be canceled by actuator 0.

No effect here is stray, and no influence is near README.md's limit of 1e-11 of another's. It's rare. Where actuators differed in size by 100 or 1000 times, about 1 request in 2000 had a command that was off by over 0.2. Where they differed by 10 times or less, none of 148,000 did.

### For the owner to decide
These follow from the rules as they're written, but could hurt a user. Unless it says otherwise, there's one axis with a noise of 0.1, each fan has an effect of 10 and limits of 0 and 1, and measurements are exact.
- **Marking a fan that has just seized can make a sound one look dead.** Two fans with a lag of 2 s run at the request [16], in steps of 0.02 s. After 1000 steps, fan 0 stops dead and is marked at once. Its output is still taken to be running down, so within 15 steps fan 1 is the only suspect, at 0.17. It recovers later. With noisy measurements, README.md's test for one that's "plainly gone" picked fan 1 in 10 of 20 such runs, which would switch off the last fan. README.md gives 1 in 500 for that mistake. Without the mark, it was 0 of 20.
- **With two fans held, varying the request doesn't find a dead one.** Of four fans, fan 0 is held at 0.4 and fan 1 at 0.8, and the request swings from 13 to 19. Fan 0 dies. After 2900 observations, the estimates are [0.84, 0.58, 1, 1], with no suspect. README.md warns of actuators that move together, but it also offers varying the request as a cure, and rule 6 only excepts a steady one.
- **A dead fan that's held under a steady request isn't reported,** as the ticket allows. With six fans, fan 0 held at 0.5 and the request [24], it ends with the highest estimate of all, 0.89 against 0.81.
- **A drift of 0 is accepted, and all but ends learning.** One of three fans dies after 1000 observations of the request [12]. After 4000 more, 8.2 is delivered, nothing is shown as unmet, and there's no suspect.
- **A fan whose work is under the noise is very slow to be found.** With an effect of 1, a noise of 1 and the request [0.4], one that died after 20,000 observations was still not a suspect 10,000 later.
- **A stray effect stays unused when it's all that's left.** With effects of 1e7 and 1, and the first marked, the request [0.5] gives [0, 0]. The miss does show as unmet.

## 2027-01-09, a second look at the same code
I tried what the review above didn't, through a caller of my own:
- About 3 million allocations against an independent model in high precision. The rigs were an eight-thruster vehicle, eight-rotor aircraft, ventilation systems with leaks and up to 9 axes and 22 actuators, and small rigs, with weights up to 1e6 apart. A few thousand more requests asked one axis for 1e3 to 1e30.
- 60,000 requests that were built from known commands, often at the limits. `allocate` and repeated steps met them all.
- About 3000 simulated failures, mostly on those rigs, and some with up to 60 identical fans, slow ramps, long lags or no noise. On the rigs with several axes, README.md's test for one that's "plainly gone" picked a sound actuator in 3 of 3000 runs, which is within what it says.
- Timings for chains and grids of up to 60 rooms and 240 one-way fans, none over 0.1 s, and README.md's three examples, from a project that added the package.

In both bugs below, every noise is 0.1, every weight is 1, all limits are 0 and 1, and there's no earlier call. So unlike the bug above, they need no dead actuator. `allocate` and `step` give the same commands, and no effect is stray or near the limit of 1e-11.

### Bug: when the higher axes can't be met, a lower one can go without for no gain
Eight rotors are in four counter-rotating pairs, and the last also drives a fifth axis. The priorities are [2, 2, 2, 2, 1], the request is [600, 600, 0, 0, 5], and the effects are:

```
[400,  80,  4, 0.3, 0]   [400,  80,  4, -0.3,  0]
[400, -80,  4, 0.3, 0]   [400, -80,  4, -0.3,  0]
[400, -80, -4, 0.3, 0]   [400, -80, -4, -0.3,  0]
[400,  80, -4, 0.3, 0]   [400,  80, -4, -0.3, 10]
```
- **Right:** [0.5, 0.3654, 0, 0, 0, 0, 0.3654, 0.5], with [-92.31, 461.54, 0, 0, 0] unmet. The fifth axis can have all that it asks, at no cost to the other four, and `allocate` is to return the commands that come closest.
- **Got:** [0, 0.8654, 0, 0, 0, 0, 0.8654, 0], with [-92.31, 461.54, 0, 0, 5] unmet. The first four axes get the same, and the fifth gets nothing. If the 10 is on the first rotor instead, it's met.

Without the fifth axis, the request [600, 600, 0, 0] shows two more faults:
- **The work isn't spread.** The least effort is 0.4327 on each of rotors 0, 1, 6 and 7. It gave the commands above, so two rotors work twice as hard while their partners are idle. This isn't rare on this rig. On a grid of requests for the first two axes, 161 of the 750 that couldn't be met had a command that was off by over 0.05.
- **Rule 13 is broken.** With all rates at 1, a thousand steps of 0.02 s end at 0.4327 on those four rotors, and not at `allocate`'s commands.

The same happens with effects of 20 and 4 on the first two axes, if each has a weight of 20, 70 or 100. It doesn't with a weight of 1, 10, 30, 50 or 200.

### Bug: on a sound rig, two fans run at full power against each other for no gain
The priorities are [1, 1, 0], the effects are [500, 0, 0], [0, 0, -200], [0, 200, 0.2], [0, -100, 0] and [-2, 0, 200], and the request is [-1, 100, 100.2].
- **Right:** [0.000002, 0, 0.5, 0, 0.5005], which meets it with squared efforts that add up to 0.5.
- **Got:** [0, 0, 1, 1, 0.5], which meets it with 2.25. Fan 3 only cancels half of fan 2.

It's very rare, and asking for 100.19 or 100.21 gives the right commands. It may have the same cause as the bug of 2027-01-08, so try a cure for that one on this too.

### For the owner to decide
The fans here are on one axis with a noise of 0.1, each has an effect of 10 and limits of 0 and 1, and measurements are exact.
- **A fan that sticks on isn't reported, and the excess doesn't show as unmet.** Of three fans at the request [12], fan 0 sticks at full power after 1000 observations. After 3000 more, 14 is delivered where 12 is possible, `unmet` is 0, every estimate is 2, and there has never been a suspect. Only `observe`'s answer shows it. The spec only speaks of weakening, but README.md doesn't say that this common failure is left out.
- **An axis that's far lighter than others of its priority can be ignored, even when serving it is free.** With one priority, weights of [1e6, 1e6, 1], effects of [1, 1, 1] and [0, 0, -1], limits of 0 and 1 and the request [0, 1, 0], it gives [0.5, 0]. The second actuator touches only the light axis, and would meet it at 0.5. On a rig of eight rotors, weights 1e4 apart are enough. NOTES.md only says "served less precisely", and README.md recommends weights with no warning.
- **A fan that recovers by itself can stay "plainly gone".** Of two fans at the request [8], fan 0 is dead for 1000 observations and then sound. After 50,000 more, its estimate is still 0.001, with an uncertainty of 0.007, since it's given too little work to show otherwise. A request that needs it clears that.
