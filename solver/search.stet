// Bounded least squares with strict priorities, by an active-set search.
//
// The search starts as near to 0 as the bounds allow, and never leaves them. It walks toward the
// best point for the variables that are free, pins any that meets a bound on the way, and on
// arriving unpins one that is pulled away from its bound. When none is, the point is the best
// one.

import ./equations { Tier, has_width }
import ./moves { Move, Pull }
import ./rough { resolution }
import ./vectors { largest_magnitude }

pub data Bounds { low: F64, high: F64 } where low <= high

type Place = free | at_low | at_high

fn Bounds.place_of(self, value: F64) -> Place {
  if value == @low { :at_low } else if value == @high { :at_high } else { :free }
}

// A free variable that meets a bound after `fraction` of a move.
data Blocker { variable: Int, place: Place, fraction: F64 }

fn first_blocker(point: [F64], change: [F64], bounds: [Bounds]) -> Blocker? {
  require point.size == bounds.size, change.size == bounds.size
  claim if result is some(blocker) { 0 <= blocker.variable < bounds.size }

  slack = resolution * largest_magnitude(point)
  var first: Blocker? = none
  for variable, amount in change {
    if amount == 0.0 { continue }
    (place, room) = if amount > 0.0 {
      (Place.at_high, bounds[variable].high - point[variable])
    } else {
      (Place.at_low, point[variable] - bounds[variable].low)
    }

    if amount.abs() <= room { continue }
    fraction = if room <= slack { 0.0 } else { room / amount.abs() }
    if first is some(earlier) and earlier.fraction <= fraction { continue }
    first = Blocker { variable, place, fraction }
  }

  first
}

fn is_inward(pull: Pull, places: [Place]) -> Bool {
  require 0 <= pull.variable < places.size

  places[pull.variable] == if pull.force > 0.0 { Place.at_low } else { Place.at_high }
}

fn goes_against(next: Move, pull: Pull) -> Bool {
  require 0 <= pull.variable < next.change.size

  next.change[pull.variable] * pull.force < 0.0
}

// Frees the variable of the first pull that's new. Rounding can invent a pull that leads back to
// where it began, so none is unpinned twice from the same places.
fn unpin(edit places: List<Place>, edit tried: Set<(List<Place>, Int)>, pulls: [Pull]) -> Pull? {
  proved require every pull in pulls { 0 <= pull.variable < places.size }
  claim places.size == old places.size
  claim if result is some(pull) { 0 <= pull.variable < places.size }

  for pull in pulls {
    if tried.add((copy places, pull.variable)) {
      places[pull.variable] = :free
      return pull
    }
  }

  none
}

// Puts a value that only rounding keeps from a bound, or from 0, exactly there.
fn Bounds.snap(self, value: F64, rounding: F64) -> F64 {
  // Bounds can be closer together than the rounding. A value at one of them mustn't be taken for 0
  // or for the other, or a slow actuator would never get going.
  slack = min(rounding, (@high - @low) / 4.0)
  if value.abs() <= slack and @low <= 0.0 <= @high { return 0.0 }
  if value <= @low + slack { return @low }
  if value >= @high - slack { return @high }
  value
}

// Returns the point within the bounds that has the least squared error in each tier in turn, and
// then the least sum of squares. Returns none if the arithmetic overflows or the search doesn't
// end.
pub fn solve(tiers: [Tier], bounds: [Bounds]) -> List<F64>? {
  proved require every tier in tiers { has_width(tier, bounds.size) }
  claim if result is some(values) { values.size == bounds.size }

  start = bounds.map(Bounds { low, high } => (0.0).clamp(low, high))
  search(tiers, bounds, start, List.filled(bounds.size, Place.free))
}

// The same, from a point within the bounds. It's quicker if that's the answer to a similar problem.
pub fn solve_from(tiers: [Tier], bounds: [Bounds], start: [F64]) -> List<F64>? {
  proved require start.size == bounds.size
  proved require every tier in tiers { has_width(tier, bounds.size) }
  claim if result is some(values) { values.size == bounds.size }

  search(tiers, bounds, start, List.filled_by(bounds.size, i => bounds[i].place_of(start[i])))
}

fn search(
  tiers: [Tier],
  bounds: [Bounds],
  take point: List<F64>,
  take places: List<Place>,
) -> List<F64>? {
  proved require point.size == bounds.size and places.size == bounds.size
  proved require every tier in tiers { has_width(tier, bounds.size) }
  claim if result is some(values) { values.size == bounds.size }

  var tried = Set<(List<Place>, Int)>()
  var last_stop = List<F64>()
  var unpinned: Pull? = none

  // A search typically takes about a move for each variable.
  max_moves = bounds.size.saturating_mul(10 * bounds.size).saturating_add(100)
  for _ in 0..max_moves {
    next = moves.best_move(tiers, point, places.map(place => place != :free))
    if not next.change.all(amount => amount.is_finite()) { return none }
    pulls = next.pulls.filter(pull => is_inward(pull, places))

    // In exact arithmetic, a variable that was just unpinned moves the way that it was pulled. At
    // the edge of rounding it can be sent straight back, and so would never be free together with
    // another that it has to move with. So that one is unpinned first.
    if unpinned.take() is some(pull) and goes_against(next, pull) {
      unpinned = unpin(edit places, edit tried, pulls)
      if unpinned is not none { continue }
    }

    blocker = first_blocker(point, next.change, bounds)
    fraction = blocker?.fraction else 1.0
    for i, amount in next.change { point[i] += fraction * amount }

    if blocker is some(Blocker { variable, place, .. }) {
      places[variable] = place
      point[variable] = if place == :at_low { bounds[variable].low } else { bounds[variable].high }
      continue
    }

    // The strongest pull of the highest tier is usually the quickest way on. If the last unpinning
    // went nowhere, the first variable goes instead, which is Bland's rule against cycles. No
    // test is large enough to need it, but without it, 100 axes of one-way fans can take minutes.
    order = if point == last_stop {
      pulls
    } else {
      pulls.sorted_by(pull => (pull.tier, -pull.force.abs()))
    }

    last_stop = copy point
    unpinned = unpin(edit places, edit tried, order)
    if unpinned is none {
      slack = resolution * largest_magnitude(point)
      return List.filled_by(bounds.size, i => bounds[i].snap(point[i], slack))
    }
  }

  none
}
