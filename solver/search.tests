import random
import /tests/exact { Puzzle, Wish }
import /tests/near { near }
import /tests/rigs { random_between }
import ./equations { Equation }

// Small whole numbers make ties, repeated rows and answers on a bound common.
fn random_puzzle(edit rng: random.Rng) -> Puzzle {
  n = 1 + rng.below(8)
  spread = 1 + rng.below(4)
  max_goal = rng.below(12)
  Puzzle {
    wishes: List.filled_by(1 + rng.below(6), _ => Wish {
      effects: List.filled_by(n, _ => rng.below(2 * spread + 1) - spread),
      goal: rng.below(2 * max_goal + 1) - max_goal,
      priority: rng.below(4),
    }),
    lows: List.filled_by(n, _ => -rng.below(3)),
    highs: List.filled_by(n, _ => rng.below(3)),
    strengths: List.filled(n, 1.0),
    units: List.filled(n, 1),
  }
}

fn solve_puzzle(puzzle: Puzzle, start: List<F64>? = none) -> List<F64>? {
  tiers = [3, 2, 1, 0].map(priority => {
    puzzle.wishes.filter(wish => wish.priority == priority).map(wish => {
      Equation { coefficients: wish.effects.map(effect => F64(effect)), goal: F64(wish.goal) }
    })
  })

  bounds = List.filled_by(puzzle.lows.size, i => {
    Bounds { low: F64(puzzle.lows[i]), high: F64(puzzle.highs[i]) }
  })

  if start is some(point) { solve_from(tiers, bounds, point) } else { solve(tiers, bounds) }
}

test "the search finds the point that exact arithmetic does" {
  set_time_limit(120s)
  var rng = random.new(1)
  for _ in 0..1000 {
    puzzle = random_puzzle(edit rng)
    expect solve_puzzle(puzzle) is some(point) and near(point, exact.best_point(puzzle))
  }
}

test "the search finds that point too when the bounds leave out 0" {
  set_time_limit(120s)
  var rng = random.new(2)
  for _ in 0..1000 {
    var puzzle = random_puzzle(edit rng)
    for i in 0..puzzle.lows.size {
      shift = rng.below(7) - 3
      puzzle.lows[i] += shift
      puzzle.highs[i] += shift
    }

    expect solve_puzzle(puzzle) is some(point) and near(point, exact.best_point(puzzle))
  }
}

test "the search finds that point too from anywhere within the bounds" {
  set_time_limit(120s)
  var rng = random.new(3)
  for _ in 0..1000 {
    puzzle = random_puzzle(edit rng)
    start = List.filled_by(puzzle.lows.size, i => {
      random_between(edit rng, F64(puzzle.lows[i]), F64(puzzle.highs[i]))
    })

    expect solve_puzzle(puzzle, start) is some(point) and near(point, exact.best_point(puzzle))
  }
}

test "a variable ends at the bound that it's pulled to, however close together its bounds are" {
  (low, high) = each((-1e-13, 1e-13), (0.0, 1e-13), (1e-13, 3e-13), (-0.5 - 1e-13, -0.5))
  goal = each(-1.0, 1.0)
  tier = [
    Equation { coefficients: [1.0, 0.0], goal: 1.0 },
    Equation { coefficients: [0.0, 1.0], goal },
  ]
  point = solve([tier], [Bounds { low: -1.0, high: 1.0 }, Bounds { low, high }])
  expect point == some([1.0, if goal < 0.0 { low } else { high }])
}

test "a bound that's just short of 0 isn't rounded to it" {
  equation = Equation { coefficients: [1.0, 0.0], goal: 1.0 }
  bounds = [Bounds { low: -1.0, high: 1.0 }, Bounds { low: 1e-13, high: 1.0 }]
  expect solve([[equation]], bounds) == some([1.0, 1e-13])
}

test "a goal that's too far off for a float ends at the bound" {
  equation = Equation { coefficients: [1e-100], goal: 1e300 }
  expect solve([[equation]], [Bounds { low: -1.0, high: 1.0 }]) == some([1.0])
}

test "a number that has overflowed gives no answer" {
  equation = Equation { coefficients: [F64.infinity()], goal: 1.0 }
  expect solve([[equation]], [Bounds { low: -1.0, high: 1.0 }]) is none
}
