// Helpers that call `plan`, and read its answer or its error.

import axes { Error, Order, Plan }
import random
import /demo/grid { Grid, carry_out }
import ./cases { product }

// The error for a call that has to be refused.
pub fn refusal(
  expression: Str,
  shapes: [List<Int>],
  given: [(Str, Int)] = [],
  limit: Int? = none,
  order: Order = :left_to_right,
) -> Error {
  _ = axes.plan(expression, shapes, given, limit, order) catch error { return error }
  panic("{expression} was accepted for {shapes}")
}

// The error's message and underlines, or "accepted".
pub fn explained(expression: Str, shapes: [List<Int>], given: [(Str, Int)] = []) -> Text {
  _ = axes.plan(expression, shapes, given) catch error { return error.explain(expression) }
  "accepted"
}

pub fn figures(plan: Plan) -> (i128, Int) { (plan.cost, plan.peak) }

// Carries out a small plan, where each input holds 1, 2, 3 and so on.
pub fn output(plan: Plan) -> Grid {
  // A thorough run varies each expression, and may get a plan that's too large to carry out.
  expect plan.peak <= 1_000

  grids = plan.input_shapes.map(shape => {
    Grid { shape, elements: List.filled_by(product(shape), at => at + 1) }
  })

  carry_out(plan, grids)
}

// An array for each shape, whose elements are at least `least` and below `end`.
pub fn random_grids(shapes: [List<Int>], edit rng: random.Rng, least: Int, end: Int) -> List<Grid> {
  shapes.map(shape => {
    Grid { shape, elements: List.filled_by(product(shape), _ => least + rng.below(end - least)) }
  })
}
