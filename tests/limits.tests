// There's no way to say that an actuator has no limit.

import effort { Actuator, Allocator }
import random
import ./near { near }
import ./rigs { axis, thruster }

// An ordinary fan, and a second one with the given limits.
fn duct(low: F64, high: F64) -> Allocator {
  Allocator.new([axis(1)], [thruster([1.0]), Actuator { effect: [1.0], low, high }])
}

fn refusal(low: F64, high: F64) -> Text {
  _ = duct(low, high) catch error { return "{error}" }
  "accepted"
}

test "a travel of 1e9 or more is refused, and the real limits are asked for" {
  infinity = F64.infinity()
  (low, high) = each((0.0, 1e30), (0.0, 1e9), (-1e9, 1.0), (0.0, infinity), (-infinity, 1.0))
  expect duct(low, high) fails :bad_limits(1)

  text = refusal(low, high)
  expect text.contains("actuator 1") and text.contains("real limits") and not text.contains("1e30")
}

test "a travel just under 1e9 is accepted, and the fan beside it is still used" {
  expect near(duct(0.0, 999_999_999.0).allocate([-0.5]).commands, [-0.5, 0.0])
}

test "only the travel is capped, and not the limits or the neutral" {
  far = Actuator { effect: [1.0], low: 2e9 - 1.0, high: 2e9 + 1.0, neutral: 2e9 }
  expect Allocator.new([axis(1)], [far]).allocate([0.5]).commands == [2_000_000_000.5]

  // Its range is nearly 2e9, but neither of its travels is.
  expect duct(-999_999_999.0, 999_999_999.0) succeeds
}

test "limits are either refused as too wide, or leave an ordinary fan in use" (seed: u32) {
  var rng = random.new(seed)
  for _ in 0..20 {
    // The second fan only runs one way, and the request is for the other.
    (way, travel) =
      ((1.0).copysign(rng.normal()), (10.0).pow([10.0, 32.0][rng.below(2)] * rng.float()))
    (low, high) = (min(way * travel, 0.0), max(way * travel, 0.0))
    allocator = duct(low, high) catch error {
      expect error == :bad_limits(1) and travel >= 1e9
      continue
    }

    wanted = -way * (0.1 + 0.9 * rng.float())
    expect near(allocator.allocate([wanted]).commands, [wanted, 0.0])
  }
}
