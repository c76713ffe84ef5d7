// Rules about several calls, which nothing has to run.

import ./effort { Allocator }

// Holding an actuator that wasn't held, and then releasing it, leaves everything as it was.
pub fn release_undoes_hold(before: Allocator, actuator: Int, command: F64) -> ProofOnly<Bool> {
  require before.held_at(actuator) is none
  claim if succeeds { result }

  var after = copy before
  after.hold(actuator, command)
  after.release(actuator)
  proof_only(identical(after, before))
}
