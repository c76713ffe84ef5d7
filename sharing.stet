// Turns a request into a problem for the solver, and its answer into commands.
//
// Each actuator has one variable, its effort: how far its command is from neutral, in units of its
// own. The solver keeps the sum of the efforts' squares small, so a larger unit draws a larger
// share of the work. A fixed actuator draws none, and the rest are asked for the request less what
// it delivers.

import math
import ./motion { Reach }
import ./priorities
import ./rig { Actuator, Rig }
import ./solver/equations { Tier }
import ./solver/merging
import ./solver/scaling { Demand }
import ./solver/search { Bounds }

// An effect that's under this fraction of the strongest is taken for rounding error. It's well
// above cos(90°) in single precision, which is 4e-8.
const stray_cutoff = 1e-6

// What an actuator can do for a request.
pub type Role =
  // It gets this command, whatever the request.
  | fixed(F64)
  // It may get any command within the reach, and its effort is measured in this unit.
  | movable(Reach, F64)

// Every command that the actuator may get.
pub fn Role.reach(self) -> Reach {
  match self {
    :fixed(command) => Reach { low: command, high: command }
    :movable(reach, _) => reach
  }
}

// The role of an actuator that can only get to the commands in `reach`. A fixed one gets as near
// to its command as it can.
pub fn Role.narrowed_to(self, reach: Reach) -> Role {
  match self {
    :fixed(command) => :fixed(command.clamp(reach.low, reach.high))
    :movable(_, unit) => :movable(reach, unit)
  }
}

// Says that the role leaves the actuator a command, keeps to its limits, and has a real unit.
pub spec fn Role.suits(self, actuator: Actuator) -> Bool {
  actuator.low <= @reach().low <= @reach().high <= actuator.high
    and if self is :movable(_, unit) { unit > 0.0 }
}

pub spec fn are_roles(roles: [Role], actuators: [Actuator]) -> Bool {
  roles.size == actuators.size and every i, actuator in actuators { roles[i].suits(actuator) }
}

pub fn are_within_reach(commands: [F64], roles: [Role]) -> Bool {
  require commands.size == roles.size

  every i, role in roles { role.reach().low <= commands[i] <= role.reach().high }
}

fn effort_bounds(actuator: Actuator, reach: Reach, unit: F64) -> Bounds {
  proved require actuator.has_valid_limits() and unit > 0.0
  proved require actuator.low <= reach.low <= reach.high <= actuator.high

  Bounds {
    low: (reach.low - actuator.neutral) / unit,
    high: (reach.high - actuator.neutral) / unit,
  }
}

// Converting an effort rounds, so the reach is applied again here, in the caller's own numbers.
fn Role.command_for(self, neutral: F64, bounds: Bounds, effort: F64) -> F64 {
  proved require @reach().low <= @reach().high
  claim @reach().low <= result <= @reach().high
  claim if self is :fixed(command) and command == neutral { identical(result, neutral) }

  match self {
    // A hold at -0 is a hold at a neutral of 0, and gets the same sign.
    :fixed(command) => if command == neutral { neutral } else { command }
    :movable(reach, unit) => {
      if effort == 0.0 and reach.low <= neutral <= reach.high { return neutral }
      command = neutral + effort * unit
      if effort <= bounds.low or command < reach.low { return reach.low }
      if effort < bounds.high and command <= reach.high { command } else { reach.high }
    }
  }
}

// Says that an actuator's effect on an axis is only rounding error beside another's, as cos(90°)
// is. One that's made up for by a long travel isn't, and nor is one that's only outdone by a long
// travel.
fn is_stray(actuator: Actuator, other: Actuator, at: Int) -> Bool {
  require 0 <= at < actuator.effect.size, at < other.effect.size

  (effect, cutoff) = (actuator.effect[at].abs(), stray_cutoff * other.effect[at].abs())
  effect < cutoff and effect * actuator.travel() < cutoff * other.travel()
}

// Returns each actuator's effect on an axis, with 0 for any that's stray. They're judged on the rig
// as it was described, so a mark or a loss of strength never makes one count.
fn real_effects(rig: Rig, at: Int) -> List<F64> {
  require 0 <= at < rig.axes.size
  claim result.size == rig.actuators.size
    and every i, effect in result { identical(effect, rig.counted_effect(i, at)) }

  strongest = rig.actuators.max_by(one => one.effect[at].abs() * one.travel()) else return []
  rig.actuators.map(one => if is_stray(one, strongest, at) { 0.0 } else { one.effect[at] })
}

// The rig that commands are chosen for. It's made from `real_effects`, since `counted_effect` is
// too slow for a claim that's tested on every call.
pub spec fn without_strays(rig: Rig) -> Rig {
  effects = range_list(0, rig.axes.size).map(at => real_effects(rig, at))
  rig.with_effects(effects)
}

// A fixed actuator, whose command is `neutral + offset`.
data Load { actuator: Int, offset: F64 }

// What every axis's demand is made from. The roles are read once, into `units` and `loads`, since
// the loops over each axis are much quicker on those. A fixed actuator's unit is 0.
type Problem {
  rig: read Rig,
  request: [F64],
  strengths: [F64],
  units: List<F64>,
  loads: List<Load>,
}
  claim @request.size == @rig.axes.size
  claim @strengths.size == @rig.actuators.size and @units.size == @rig.actuators.size
  claim every load in @loads { 0 <= load.actuator < @units.size }

fn Problem.new(rig: Rig, request: [F64], strengths: [F64], roles: [Role]) -> Problem {
  require request.size == rig.axes.size
  require strengths.size == rig.actuators.size, roles.size == rig.actuators.size
  claim identical(result.rig, rig)
  claim every i, role in roles {
    identical(result.units[i], if role is :movable(_, unit) { unit } else { 0.0 })
  }

  var units = List.filled(roles.size, 0.0), loads = List<Load>()
  for i, role in roles {
    match role {
      :fixed(command) =>
        loads.push(Load { actuator: i, offset: command - rig.actuators[i].neutral })
      :movable(_, unit) => units[i] = unit
    }
  }

  Problem { rig, request, strengths, units, loads }
}

// What each fixed actuator delivers on an axis, apart from a stray effect.
spec fn Problem.fixed_parts(self, at: Int) -> [F64] {
  require 0 <= at < @rig.axes.size

  @loads.map(one => @rig.counted_effect(one.actuator, at) * @strengths[one.actuator] * one.offset)
}

// Says that the demand asks for what the fixed actuators leave of the axis's request, with each
// actuator at its estimated strength.
spec fn Problem.is_demand_for(self, at: Int, demand: Demand) -> Bool {
  identical(demand.goal, @request[at] - math.sum(@fixed_parts(at)))
    and identical(demand.weight, @rig.axes[at].weight)
    and demand.coefficients.size == @units.size
    and every i, coefficient in demand.coefficients {
      identical(coefficient, @rig.counted_effect(i, at) * @strengths[i] * @units[i])
    }
}

// The prover only sees this when it's apart from how the parts were made.
proof fn same_remainder(wanted: F64, parts: [F64], others: [F64]) {
  require identical(parts, others)
  claim identical(wanted - math.sum(parts), wanted - math.sum(others))
}

fn Problem.demand_for(self, at: Int) -> Demand {
  require 0 <= at < @rig.axes.size
  claim @is_demand_for(at, result)

  effects = real_effects(@rig, at)
  parts = @loads.map(one => effects[one.actuator] * @strengths[one.actuator] * one.offset)
  proof same_remainder(@request[at], parts, @fixed_parts(at))
  Demand {
    coefficients: List.filled_by(@units.size, i => effects[i] * @strengths[i] * @units[i]),
    goal: @request[at] - math.sum(parts),
    deducted: math.sum_of(parts, part => part.abs()),
    weight: @rig.axes[at].weight,
  }
}

// Returns a demand for each axis, in groups of equal priority, with the highest first.
fn Problem.demands(self) -> List<List<Demand>> {
  spec ranks = priorities.ranks(@rig.axes)

  claim result.size == ranks.size and every k, tier in result {
    tier.size == ranks[k].size and every j, demand in tier { @is_demand_for(ranks[k][j], demand) }
  }

  priorities.ranks(@rig.axes).map(rank => rank.map(at => @demand_for(at)))
}

// Returns a command within each actuator's reach, or none if the solver finds no answer.
pub fn commands_for(rig: Rig, request: [F64], strengths: [F64], roles: [Role]) -> List<F64>? {
  require request.size == rig.axes.size, strengths.size == rig.actuators.size
  proved require are_roles(roles, rig.actuators)
  claim if result is some(commands) {
    commands.size == rig.actuators.size and every i, actuator in rig.actuators {
      roles[i].reach().low <= commands[i] <= roles[i].reach().high
        and if roles[i] is :fixed(command) and command == actuator.neutral {
          identical(commands[i], actuator.neutral)
        }
    }
  }

  claim before Problem.demands(problem) {
    identical(problem.request, request) and identical(problem.strengths, strengths)
  }

  var tiers = List<Tier>()
  for demands in take Problem.new(rig, request, strengths, roles).demands() {
    tiers.push(scaling.tier_for(demands, roles.size))
  }

  bounds = List.filled_by(roles.size, i => match roles[i] {
    :fixed(_) => Bounds { low: 0.0, high: 0.0 }
    :movable(reach, unit) => effort_bounds(rig.actuators[i], reach, unit)
  })

  efforts = try merging.solve(tiers, bounds)
  List.filled_by(roles.size, i => {
    roles[i].command_for(rig.actuators[i].neutral, bounds[i], efforts[i])
  })
}
