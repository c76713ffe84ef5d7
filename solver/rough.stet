// Arithmetic that keeps track of its own rounding, so that it can tell a small number from 0.
//
// The solver's choices hang on that. One cutoff for a whole equation can't do it: dividing by a
// faint coefficient lifts rounding above any such cutoff, and a light weight sinks a real number
// below it. So each number has a cutoff of its own.
//
// To drop rounding from a number, use `cleaned`. For a plain float, first make a Rough of it, with
// the size of what it's to be judged against. The one exception is a pivot's goal, which takes
// `cleaned_for_pivot`.

// A number this small, relative to those that it came from, is taken for rounding error. It's well
// above a float's own, since a rig's effects may have been written out to fewer digits.
pub const resolution = 1e-11

// The `resolution` for the goal of an equation that can be met. It's finer, since that goal is
// divided by a coefficient that may be faint, and the tiers below have to live with the result.
const pivot_resolution = 1e-14

// A chain of faint coefficients can multiply a number until it overflows. A move this long is
// stopped by a bound almost at once, so little but its sign matters.
const max_quotient = 1e120

// This is close enough that a quotient which was cut short doesn't pass for rounding.
const max_quotient_scale = 1e130

// `scale` is the size of the numbers that the value came from, as far as their rounding reaches it.
pub data Rough { value: F64, scale: F64 }

// A number whose only rounding is its own.
pub fn Rough.new(value: F64) -> Rough { Rough { value, scale: value.abs() } }

// Unlike `max`, this needs no test for NaN, which the loop in `Roughs.add` has no time for.
fn larger(a: F64, b: F64) -> F64 {
  if a > b { a } else { b }
}

pub fn Rough.negated(self) -> Rough { Rough { value: -@value, scale: @scale } }

pub fn Rough.plus(self, other: Rough) -> Rough {
  Rough { value: @value + other.value, scale: larger(@scale, other.scale) }
}

pub fn Rough.minus(self, other: Rough) -> Rough { @plus(other.negated()) }

pub fn Rough.times(self, other: Rough) -> Rough {
  Rough {
    value: @value * other.value,
    scale: larger(@scale * other.value.abs(), @value.abs() * other.scale),
  }
}

pub fn Rough.over(self, other: Rough) -> Rough {
  value = (@value / other.value).clamp(-max_quotient, max_quotient)
  scale = larger(@scale, value.abs() * other.scale) / other.value.abs()
  Rough { value, scale: min(scale, max_quotient_scale) }
}

// What cancels to within rounding is taken to cancel exactly. So its scale goes too, and doesn't
// hide a far smaller number that's added later.
pub fn Rough.cleaned(self) -> Rough {
  if @value.abs() < resolution * @scale { Rough(0.0) } else { self }
}

// Cleans by `pivot_resolution`, and keeps the scale. A pivot's goal is subtracted from the goals in
// the tiers below, so its rounding has to count in theirs even if it comes out as 0.
pub fn Rough.cleaned_for_pivot(self) -> Rough {
  if @value.abs() < pivot_resolution * @scale { Rough { value: 0.0, scale: @scale } } else { self }
}

// A list of rough numbers, laid out so that loops over it are vectorized.
pub type Roughs { pub readonly values: List<F64>, scales: List<F64> }
  claim @scales.size == @values.size

pub fn Roughs.new(take values: List<F64>) -> Roughs {
  claim result.values.size == old values.size

  scales = values.map(value => value.abs())
  Roughs { values, scales }
}

pub fn Roughs.get(self, at: Int) -> Rough {
  require 0 <= at < @values.size

  Rough { value: @values[at], scale: @scales[at] }
}

// Adds a multiple of the others, and cleans each sum.
pub fn Roughs.add(edit self, factor: Rough, others: Roughs) {
  require others.values.size == @values.size
  claim @values.size == old @values.size

  add_multiple(edit @values, edit @scales, factor, others.values, others.scales)
}

simd fn add_multiple(
  edit values: [F64],
  edit scales: [F64],
  factor: Rough,
  others: [F64],
  other_scales: [F64],
) {
  require scales.size == values.size, others.size == values.size, other_scales.size == values.size

  for i in 0..values.size {
    term = factor.times(Rough { value: others[i], scale: other_scales[i] })
    sum = Rough { value: values[i], scale: scales[i] }.plus(term).cleaned()
    (values[i], scales[i]) = (sum.value, sum.scale)
  }
}

pub simd fn Roughs.divide(edit self, divisor: F64) {
  claim @values.size == old @values.size

  for i in 0..@values.size {
    quotient = @get(i).over(Rough(divisor))
    (@values[i], @scales[i]) = (quotient.value, quotient.scale)
  }
}

// Subtracts the multiple of the others that leaves 0 in the column, and returns that factor.
pub fn Roughs.eliminate(edit self, others: Roughs, column: Int) -> Rough {
  require others.values.size == @values.size, 0 <= column < @values.size
  claim @values.size == old @values.size

  if @values[column] == 0.0 { return Rough(0.0) }
  factor = @get(column).over(others.get(column))
  @add(factor.negated(), others)
  (@values[column], @scales[column]) = (0.0, 0.0)
  factor
}
