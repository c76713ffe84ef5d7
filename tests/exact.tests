// A slow model of prioritized bounded least squares, in exact arithmetic, for small whole numbers.
// It shares nothing with the solver. It minimizes one sum of squares, in which each priority weighs
// 2^100 times the one below it, and more by the spread of the weights. The variables' own squares
// weigh about 2^-124 of the lowest.

import big { Integer }

pub data Wish { effects: List<Int>, goal: Int, priority: Size, weight: Int = 1 }

// Every wish sees variable i multiplied by strengths[i]. Its own square is measured in units[i].
pub data Puzzle {
  wishes: List<Wish>,
  lows: List<Int>,
  highs: List<Int>,
  strengths: List<F64>,
  units: List<Int>,
}

// Any float from 0.001 up is a whole number of 2^-62, so this loses nothing.
fn fixed_point(value: F64) -> Integer {
  Integer.from_float(value.ldexp(62)) else panic("it's finite")
}

// Row i says that the sum's derivative by variable i is 0. Its last item is the right-hand side.
fn normal_equations(puzzle: Puzzle) -> List<List<Integer>> {
  n = puzzle.lows.size
  factors = puzzle.strengths.map(fixed_point) + [fixed_point(1.0)]
  var multiple = 1
  for unit in puzzle.units { multiple *= unit }

  heaviest = puzzle.wishes.map(wish => wish.weight).max() else 1
  gap = 100 + 2 * (heaviest.to_radix(2).size - 1)
  weights = puzzle.wishes.map(wish => Integer.from_int(wish.weight).pow(2).shl(gap * wish.priority))

  List.filled_by(n, i => List.filled_by(n + 1, j => {
    var total = Integer.from_int(0)
    for at, wish in puzzle.wishes {
      product = wish.effects[i] * (if j < n { wish.effects[j] } else { wish.goal })
      total = total.add(weights[at].mul_int(product))
    }

    own_square = if i == j { (multiple / puzzle.units[i]).pow(2) } else { 0 }
    total.mul(factors[i]).mul(factors[j]).add_int(own_square)
  }))
}

// Returns the numerators of the solution and their positive denominator, by Bareiss's elimination.
fn solve_exactly(take rows: List<List<Integer>>) -> (List<Integer>, Integer) {
  n = rows.size
  var divisor = Integer.from_int(1)
  for k in 0..n {
    for i in 0..n {
      if i == k { continue }
      rows[i] = List.filled_by(n + 1, j => {
        cross = rows[k][k].mul(rows[i][j]).sub(rows[i][k].mul(rows[k][j]))
        (cross.div_rem_floor(divisor) else panic("the pivots are positive")).quotient
      })
    }

    divisor = rows[k][k]
  }

  (rows.map(row => row[n]), divisor)
}

// Guesses which variables are pinned to a bound, and mends the first wrong guess until none is.
pub fn best_point(puzzle: Puzzle) -> List<F64> {
  n = puzzle.lows.size
  equations = normal_equations(puzzle)
  var pins: List<Int?> = List.filled(n, none)
  loop {
    (values, denominator) = solve_exactly(List.filled_by(n, i => {
      pin = pins[i] else return copy equations[i]
      List.filled_by(n + 1, j => Integer.from_int(if j == n { pin } else { Int(i == j) }))
    }))

    mended: List<Int?> = List.filled_by(n, i => {
      (low, high) = (puzzle.lows[i], puzzle.highs[i])
      var slope = equations[i][n].mul(denominator).neg()
      for j in 0..n { slope = slope.add(equations[i][j].mul(values[j])) }

      if values[i].compare(denominator.mul_int(low)) < 0 { return some(low) }
      if values[i].compare(denominator.mul_int(high)) > 0 { return some(high) }
      if slope.sign() > 0 and pins[i] != low { return none }
      if slope.sign() < 0 and pins[i] != high { return none }
      pins[i]
    })

    wrong = List.filled_by(n, i => pins[i] != mended[i]).find(true) else return values.map(
      value => value.divide_to_float(denominator) else panic("it's in bounds")
    )

    pins[wrong] = mended[wrong]
  }
}
