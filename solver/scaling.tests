test "what was deducted doesn't overflow, even if it left a goal of 0" {
  demand = Demand { coefficients: [1e-300], goal: 0.0, deducted: 1e30 }
  expect tier_for([demand], 1)[0].deducted.is_finite()
}
