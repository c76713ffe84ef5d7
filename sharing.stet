// Turns a request into a problem for the solver, and its answer into commands.
//
// Each actuator has one variable, its effort: how far its command is from neutral, in units of its
// own. The solver keeps the sum of the efforts' squares small, so a larger unit draws a larger
// share of the work, and a unit of 0 draws none. That leaves an actuator fixed, as near to neutral
// as its reach allows, and the rest are asked for the request less what it delivers.

import math
import ./motion { Reach }
import ./priorities
import ./rig { Actuator, Rig }
import ./solver/merging
import ./solver/scaling { Demand }
import ./solver/search { Bounds }
import ./solver/step { Tier }

// An effect that's under this fraction of the strongest is taken for rounding error. It's well
// above cos(90°) in single precision, which is 4e-8.
const stray_cutoff = 1e-6

// An actuator that's fixed at a command of `neutral + offset`.
data Fixed { actuator: Int, offset: F64 }

fn fixed_actuators(rig: Rig, units: [F64], reaches: [Reach]) -> List<Fixed> {
  require units.size == rig.actuators.size, reaches.size == units.size
  claim every one in result { 0 <= one.actuator < units.size }

  var fixed = List<Fixed>()
  for actuator, Reach { low, high } in reaches {
    neutral = rig.actuators[actuator].neutral
    if units[actuator] == 0.0 {
      fixed.push(Fixed { actuator, offset: neutral.clamp(low, high) - neutral })
    }
  }

  fixed
}

fn effort_bounds(actuator: Actuator, reach: Reach, unit: F64) -> Bounds {
  proved require actuator.has_valid_limits() and unit >= 0.0
  proved require actuator.low <= reach.low <= reach.high <= actuator.high

  if unit == 0.0 { return Bounds { low: 0.0, high: 0.0 } }
  Bounds {
    low: (reach.low - actuator.neutral) / unit,
    high: (reach.high - actuator.neutral) / unit,
  }
}

// Converting an effort rounds, so the reach is applied again here, in the caller's own numbers.
fn command_for(neutral: F64, reach: Reach, unit: F64, bounds: Bounds, effort: F64) -> F64 {
  proved require reach.low <= reach.high
  claim reach.low <= result <= reach.high
  claim if unit == 0.0 and reach.low <= neutral <= reach.high { identical(result, neutral) }

  if (unit == 0.0 or effort == 0.0) and reach.low <= neutral <= reach.high { return neutral }
  command = neutral + effort * unit
  if effort <= bounds.low or command < reach.low { return reach.low }
  if effort < bounds.high and command <= reach.high { command } else { reach.high }
}

// Says that an actuator's effect on an axis is only rounding error beside another's, as cos(90°)
// is. One that's made up for by a long travel isn't, and nor is one that's only outdone by a long
// travel.
fn is_stray(actuator: Actuator, other: Actuator, at: Int) -> Bool {
  require 0 <= at < actuator.effect.size, at < other.effect.size

  (effect, cutoff) = (actuator.effect[at].abs(), stray_cutoff * other.effect[at].abs())
  effect < cutoff and effect * actuator.travel() < cutoff * other.travel()
}

// Returns each actuator's effect on an axis, with 0 for any that's stray. They're judged on the rig
// as it was described, so a mark or a loss of strength never makes one count.
fn real_effects(rig: Rig, at: Int) -> List<F64> {
  require 0 <= at < rig.axes.size
  claim result.size == rig.actuators.size
    and every i, effect in result { identical(effect, rig.counted_effect(i, at)) }

  strongest = rig.actuators.max_by(one => one.effect[at].abs() * one.travel()) else return []
  rig.actuators.map(one => if is_stray(one, strongest, at) { 0.0 } else { one.effect[at] })
}

// The rig that commands are chosen for. It's made from `real_effects`, since `counted_effect` is
// too slow for a claim that's tested on every call.
pub spec fn without_strays(rig: Rig) -> Rig {
  effects = range_list(0, rig.axes.size).map(at => real_effects(rig, at))
  rig.with_effects(effects)
}

// What each fixed actuator delivers on an axis, apart from a stray effect.
spec fn fixed_parts(at: Int, rig: Rig, strengths: [F64], fixed: [Fixed]) -> [F64] {
  require 0 <= at < rig.axes.size, strengths.size == rig.actuators.size
  require every one in fixed { 0 <= one.actuator < strengths.size }

  fixed.map(one => rig.counted_effect(one.actuator, at) * strengths[one.actuator] * one.offset)
}

// Says that the demand asks for what the fixed actuators leave of the axis's request, with each
// actuator at its estimated strength.
spec fn is_for_axis(
  demand: Demand,
  at: Int,
  rig: Rig,
  request: [F64],
  strengths: [F64],
  units: [F64],
  fixed: [Fixed],
) -> Bool {
  identical(demand.goal, request[at] - math.sum(fixed_parts(at, rig, strengths, fixed)))
    and identical(demand.weight, rig.axes[at].weight)
    and demand.coefficients.size == units.size
    and every i, coefficient in demand.coefficients {
      identical(coefficient, rig.counted_effect(i, at) * strengths[i] * units[i])
    }
}

// The prover only sees this when it's apart from how the parts were made.
proof fn same_remainder(wanted: F64, parts: [F64], others: [F64]) {
  require identical(parts, others)
  claim identical(wanted - math.sum(parts), wanted - math.sum(others))
}

fn demand_for(
  at: Int,
  rig: Rig,
  request: [F64],
  strengths: [F64],
  units: [F64],
  fixed: [Fixed],
) -> Demand {
  require 0 <= at < rig.axes.size, request.size == rig.axes.size
  require strengths.size == rig.actuators.size, units.size == rig.actuators.size
  proved require every one in fixed { 0 <= one.actuator < units.size }
  claim is_for_axis(result, at, rig, request, strengths, units, fixed)

  effects = real_effects(rig, at)
  parts = fixed.map(one => effects[one.actuator] * strengths[one.actuator] * one.offset)
  proof same_remainder(request[at], parts, fixed_parts(at, rig, strengths, fixed))
  Demand {
    coefficients: List.filled_by(units.size, i => effects[i] * strengths[i] * units[i]),
    goal: request[at] - math.sum(parts),
    deducted: math.sum_of(parts, part => part.abs()),
    weight: rig.axes[at].weight,
  }
}

fn tiers_for(
  rig: Rig,
  request: [F64],
  strengths: [F64],
  units: [F64],
  fixed: [Fixed],
) -> List<List<Demand>> {
  require request.size == rig.axes.size
  require strengths.size == rig.actuators.size, units.size == rig.actuators.size
  proved require every one in fixed { 0 <= one.actuator < units.size }
  spec ranks = priorities.ranks(rig.axes)

  claim result.size == ranks.size and every k, tier in result {
    tier.size == ranks[k].size and every j, demand in tier {
      is_for_axis(demand, ranks[k][j], rig, request, strengths, units, fixed)
    }
  }

  priorities.ranks(rig.axes)
    .map(rank => rank.map(at => demand_for(at, rig, request, strengths, units, fixed)))
}

// Returns a command within each actuator's reach, or none if the solver finds no answer.
pub fn commands_for(
  rig: Rig,
  request: [F64],
  strengths: [F64],
  units: [F64],
  reaches: [Reach],
) -> List<F64>? {
  require request.size == rig.axes.size
  require strengths.size == rig.actuators.size, units.size == rig.actuators.size
  proved require every unit in units { unit >= 0.0 }
  proved require motion.are_reaches(reaches, rig.actuators)
  claim if result is some(commands) {
    commands.size == rig.actuators.size and every i, actuator in rig.actuators {
      reaches[i].low <= commands[i] <= reaches[i].high
        and if units[i] == 0.0 and reaches[i].low <= actuator.neutral <= reaches[i].high {
          identical(commands[i], actuator.neutral)
        }
    }
  }

  claim before tiers_for(_, wanted, estimates, _, _) {
    identical(wanted, request) and identical(estimates, strengths)
  }

  bounds = List.filled_by(units.size, i => effort_bounds(rig.actuators[i], reaches[i], units[i]))
  fixed = fixed_actuators(rig, units, reaches)
  var tiers = List<Tier>()
  for demands in take tiers_for(rig, request, strengths, units, fixed) {
    tiers.push(scaling.tier_for(demands, units.size))
  }

  efforts = try merging.solve(tiers, bounds)
  List.filled_by(units.size, i => {
    command_for(rig.actuators[i].neutral, reaches[i], units[i], bounds[i], efforts[i])
  })
}
