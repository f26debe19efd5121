// Rules that compare two calls of `plan`. Nothing calls these functions, but their claims are
// proved.

import ./axes { plan }

// Asking for the cheapest order never loses a plan, and never costs more under the same limit.
pub fn cheapest_is_never_worse(
  expression: Str,
  shapes: [List<Int>],
  given: [(Str, Int)],
  limit: Int?,
) -> Bool {
  claim result

  plain = plan(expression, shapes, given, limit, :left_to_right) catch _ { return true }
  cheapest = plan(expression, shapes, given, limit, :cheapest) catch _ { return false }
  cheapest.cost <= plain.cost
}

// From left to right, the limit that's said to be needed is the smallest that gets a plan.
pub fn needed_limit_is_exact(
  expression: Str,
  shapes: [List<Int>],
  given: [(Str, Int)],
  limit: Int,
  next_limit: Int,
) -> Bool {
  claim result

  _ = plan(expression, shapes, given, limit) catch error {
    :over_limit(over) = error else return true
    _ = plan(expression, shapes, given, next_limit) catch _ { return next_limit < over.needed }
    return next_limit >= over.needed
  }

  true
}
