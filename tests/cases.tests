// A rig, its state and a request, which can be put both to an allocator and to the exact model.

import effort { Actuator, Allocator, Axis, Learning }
import ./exact { Puzzle, Wish }
import ./rigs { travel }

// The model needs the effects and the request to be whole tenths, which floats round and it
// doesn't. The weights, limits, neutrals and holds have to be whole.
pub data Case {
  axes: List<Axis>,
  actuators: List<Actuator>,
  strengths: List<F64>,
  failed: List<Bool>,
  holds: List<F64?>,
  request: List<F64>,
}

// A case with nothing marked or held.
pub fn Case.new(axes: [Axis], actuators: [Actuator], strengths: [F64], request: [F64]) -> Case {
  failed = actuators.map(_ => false)
  Case { axes, actuators, strengths, failed, holds: List.filled(actuators.size, none), request }
}

// The model knows nothing of probing, so it's off unless a test asks for it.
pub fn Case.allocator(self, probing: Bool = false) -> Allocator {
  var allocator = Allocator.new(@axes, @actuators, Learning { probing })
  for i, strength in @strengths {
    allocator.reset_strength(i, strength)
    if @failed[i] { allocator.mark_failed(i) }
    if @holds[i] is some(command) { allocator.hold(i, command) }
  }

  allocator
}

pub fn whole(value: F64) -> Int { value.round().to_int() else panic("it's small") }

pub fn Case.best_commands(self) -> List<F64> {
  @best_within(@actuators.map(one => (one.low, one.high)))
}

// The model's variables are the commands less their neutrals. A held one is as near to its hold as
// it can get.
pub fn Case.best_within(self, reaches: [(F64, F64)]) -> List<F64> {
  ranges = List.filled_by(reaches.size, i => {
    held = @holds[i] else return reaches[i]
    nearest = min(max(held, reaches[i].0), reaches[i].1)
    (nearest, nearest)
  })

  lows = List.filled_by(ranges.size, i => whole(ranges[i].0 - @actuators[i].neutral))
  highs = List.filled_by(ranges.size, i => whole(ranges[i].1 - @actuators[i].neutral))
  offsets = exact.best_point(Puzzle {
    wishes: List.filled_by(@axes.size, at => Wish {
      effects: @actuators.map(one => whole(10.0 * one.effect[at])),
      goal: whole(10.0 * @request[at]),
      priority: @axes[at].priority,
      weight: whole(@axes[at].weight),
    }),
    lows: List.filled_by(lows.size, i => if @failed[i] { 0 } else { lows[i] }),
    highs: List.filled_by(highs.size, i => if @failed[i] { 0 } else { highs[i] }),
    strengths: @strengths,
    units: @actuators.map(one => max(1, whole(travel(one)))),
  })

  List.filled_by(offsets.size, i => @actuators[i].neutral + offsets[i])
}
