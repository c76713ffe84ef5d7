// Orders the axes by priority, and says what it means for commands to respect that order.

import math
import ./motion { Reach }
import ./rig { Actuator, Axis, Rig }

// Returns the axes' positions in groups of equal priority, with the highest first.
pub fn ranks(axes: [Axis]) -> List<List<Int>> {
  claim every rank in result {
    every at in rank { 0 <= at < axes.size }
  }

  // Each axis is there once.
  claim every at in 0..axes.size {
    any rank in result { rank.has(at) }
  }

  claim every rank in result {
    every i in 1..rank.size { rank[i - 1] < rank[i] }
  }

  // An axis comes before another exactly if its priority is higher.
  claim every i, rank in result {
    every j, other in result {
      every a in rank {
        every b in other { (i < j) == (axes[a].priority > axes[b].priority) }
      }
    }
  }

  distinct_priorities(axes).map(priority => positions_of(axes, priority))
}

fn distinct_priorities(axes: [Axis]) -> List<Int> {
  claim every axis in axes { result.has(axis.priority) }
  claim every j in 0..result.size {
    every i in 0..j { result[i] > result[j] }
  }

  var priorities = axes.map(axis => axis.priority).sorted()
  priorities.dedup()
  priorities.reversed()
}

fn positions_of(axes: [Axis], priority: Int) -> List<Int> {
  claim every at in result { 0 <= at < axes.size and axes[at].priority == priority }
  claim every at, axis in axes { axis.priority != priority or result.has(at) }
  claim every i in 1..result.size { result[i - 1] < result[i] }

  var positions = List<Int>()
  for at, axis in axes {
    if axis.priority == priority { positions.push(at) }
  }

  positions
}

// Says that moving this actuator within its reach would lessen the weighted shortfall at the
// highest priority that it affects, by more than rounding explains. If so, it's idle or serving
// lower axes at a cost to those.
pub spec fn could_do_better(
  rig: Rig,
  strengths: [F64],
  request: [F64],
  commands: [F64],
  i: Int,
  reach: Reach,
) -> Bool {
  actuator = rig.actuators[i]
  positions = range_list(0, rig.axes.size)
  affected = positions.filter(at => actuator.effect[at] != 0.0)
  priority = affected.map(at => rig.axes[at].priority).max() else return false
  peers = positions.filter(at => rig.axes[at].priority == priority)
  predicted = rig.predict(commands, strengths)

  // For each of those axes, what a unit of the command adds, and what's unmet. Both are weighted.
  effects = peers.map(at => rig.axes[at].weight * actuator.effect[at] * strengths[i])
  unmet = peers.map(at => rig.axes[at].weight * (request[at] - predicted[at]))
  ideal = math.dot(effects, unmet) / math.dot(effects, effects)
  change = ideal.clamp(reach.low - commands[i], reach.high - commands[i])
  gain = math.sum_of_pairs(effects, unmet, (effect, short) => {
    effect * change * (2.0 * short - effect * change)
  })

  // The squares of the shortfalls are added up, so the largest sets the rounding for them all.
  // An influence that's near the solver's resolution has been seen to leave over 1e-10 of it.
  rounding = 1e-200
    + 1e-9 * math.sum_of(peers, at => {
      weight = rig.axes[at].weight
      range = math.sum_of(rig.actuators, one => one.effect[at].abs() * (one.high - one.low))
      (weight * range) * (weight * (range + request[at].abs()))
    })

  gain > rounding
}
