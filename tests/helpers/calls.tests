// Helpers that call `plan`, and read its answer or its error.

import axes { Error, Order, Plan }
import random
import /demo/grid { Grid, carry_out }
import ./cases { product }

// The error for a call that has to be refused.
pub fn refusal(
  expression: Str,
  shapes: [List<Int>],
  given: [(Str, Int)] = [],
  limit: Int? = none,
  order: Order = :left_to_right,
) -> Error {
  _ = axes.plan(expression, shapes, given, limit, order) catch error { return error }
  panic("{expression} was accepted for {shapes}")
}

// The error's message and underlines, or "accepted".
pub fn explained(expression: Str, shapes: [List<Int>], given: [(Str, Int)] = []) -> Text {
  _ = axes.plan(expression, shapes, given) catch error { return error.explain(expression) }
  "accepted"
}

pub fn figures(plan: Plan) -> (i128, Int) { (plan.cost, plan.peak) }

// Carries out a plan, where each input holds 1, 2, 3 and so on. This mustn't take the expression,
// since a thorough run would vary it, and could then ask for a huge array.
pub fn output(plan: Plan) -> Grid {
  grids = plan.input_shapes.map(shape => {
    Grid { shape, elements: List.filled_by(product(shape), at => at + 1) }
  })

  carry_out(plan, grids)
}

// An array for each shape, whose elements are at least `least` and below `end`.
pub fn random_grids(shapes: [List<Int>], edit rng: random.Rng, least: Int, end: Int) -> List<Grid> {
  shapes.map(shape => {
    Grid { shape, elements: List.filled_by(product(shape), _ => least + rng.below(end - least)) }
  })
}

// Where each of an error's places starts and ends, in order.
pub fn byte_ranges(error: Error) -> List<(Int, Int)> {
  error.spans().map(span => (span.start, span.end))
}
