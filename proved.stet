// Rules about several calls, which nothing has to run.

import ./effort { Allocator }

// Holding an actuator that wasn't held, and then releasing it, leaves everything as it was.
pub fn release_undoes_hold(before: Allocator, actuator: Int, command: F64) -> ProofOnly<Bool> {
  require before.held_at(actuator) is none
  claim if succeeds { result }

  var after = copy before
  after.hold(actuator, command)
  after.release(actuator)
  proof_only(identical(after, before))
}

// What's measured on an axis where a marked actuator is running down makes no difference at all.
pub fn running_down_teaches_nothing(
  before: Allocator,
  measured: [F64],
  other: [F64],
) -> ProofOnly<Bool> {
  claim if succeeds { result }

  var one = copy before, another = copy before
  _ = one.observe_step(measured)
  _ = another.observe_step(other)
  proof_only(
    if every at,
    value in measured {
      before.is_running_down_on(at) or identical(value, other[at])
    } {
      identical(one, another)
    },
  )
}
