// Plans how to rearrange arrays, from an expression such as "batch (h w) c -> batch c h w". It only
// sees shapes, and leaves the steps for any array library to carry out.

pub module

must only panic explicitly

import ./src/errors
import ./src/figures { cost_of, is_peak_of, stays_within }
import ./src/layout
import ./src/meaning {
  are_only_sizes, are_right_sizes, has_shown_sizes, is_first_disagreement, is_first_repeat,
  is_in_two_arrays, is_real, no_sizes_fit, only_rearranges, output_shape_of, shares_a_number,
  shows_enough,
}
import ./src/numbers
import ./src/orders
import ./src/plan_proofs
import ./src/shapes { product }
import ./src/solver
import ./src/steps { has_no_sum_or_repeat, is_valid }
import ./src/syntax

pub type Step = steps.Step
pub type Action = steps.Action
pub type Order = orders.Order

pub type Error = errors.Error
pub type BadGroup = errors.BadGroup
pub type EllipsisUse = errors.EllipsisUse
pub type InputAxis = errors.InputAxis
pub type Origin = errors.Origin
pub type OverLimit = errors.OverLimit
pub type Source = errors.Source
pub type Span = errors.Span
pub type SyntaxProblem = errors.SyntaxProblem
pub type Use = errors.Use
pub type WrongInputCount = errors.WrongInputCount
pub type WrongRank = errors.WrongRank

pub type Plan {
  pub readonly input_shapes: List<List<Int>>,
  pub readonly output_shape: List<Int>,
  pub readonly steps: List<Step>,
  // The size of every named axis.
  pub readonly sizes: Map<Text, Int>,
  // How many multiplications the steps take.
  pub readonly cost: i128,
  // The most elements in any one array, whether it's an input or a step's result.
  pub readonly peak: Int,
}

// Plans an expression for inputs of these shapes. `given` has the sizes that the shapes can't tell,
// as in `plan("(h w) c -> c h w", [[12, 3]], [("h", 4)])`. No array in the plan, not even an input,
// has more elements than `limit`. With `order: :cheapest`, up to ten inputs are combined in the
// order that costs least within that limit, and more get a quick search.
pub fn plan(
  expression: Str,
  input_shapes: [List<Int>],
  given: [(Str, Int)] = [],
  limit: Int? = none,
  order: Order = :left_to_right,
) -> Plan fails Error {
  // First come the claims about plans, in README.md's order.
  claim if succeeds { result.input_shapes == input_shapes }

  // A name has one size everywhere: in the given sizes, in each input and in the output. And
  // the ellipses' sizes line up.
  claim if succeeds and syntax.parse(expression) returns parsed {
    are_right_sizes(result.sizes, parsed, input_shapes, given)
      and result.output_shape == output_shape_of(parsed, result.sizes, input_shapes)
  }

  // No size is a guess, since no other would have fitted.
  claim if succeeds and syntax.parse(expression) returns parsed {
    are_only_sizes(result.sizes, parsed, input_shapes, given)
  }

  // Nothing is summed or repeated when the expression asks for neither, whatever the shapes.
  claim if succeeds and syntax.parse(expression) returns parsed and only_rearranges(parsed) {
    has_no_sum_or_repeat(result.steps)
      and every shape in input_shapes { product(shape) == product(result.output_shape) }
  }

  // The cost and the peak are those of the steps.
  claim if succeeds { result.cost == cost_of(input_shapes, result.steps) }
  claim if succeeds { is_peak_of(result.peak, input_shapes, result.steps) }

  // No array has more elements than the limit.
  claim if succeeds and limit is some(most) { stays_within(most, input_shapes, result.steps) }

  // Planning never loops forever.
  claim terminates

  // The steps fit together, which is checked on every call.
  claim if succeeds { is_valid(input_shapes, result.steps, result.output_shape) }

  // So without sums or repeats, no element is lost or invented.
  claim if succeeds and result.steps.all(step => not step.action.sums_or_repeats()) {
    every shape in input_shapes { product(shape) == product(result.output_shape) }
  }

  // The rest are about errors, also in README.md's order.

  // A call is never told that its sizes disagree when there are some that would have fitted.
  claim if fails :conflict(_, _) | :group_mismatch(_) | :uneven_split(_)
      and syntax.parse(expression) returns parsed {
    no_sizes_fit(parsed, input_shapes, given)
  }

  // An error about a group shows sizes that the call has, and no change to the others would help.
  claim if fails :group_mismatch(group) | :uneven_split(group)
      and syntax.parse(expression) returns parsed {
    has_shown_sizes(group, input_shapes, given) and shows_enough(group, parsed, input_shapes)
  }

  // A conflict points to two real uses of one name, which disagree.
  claim if fails :conflict(first, second) and syntax.parse(expression) returns parsed {
    first.name == second.name
      and first.size != second.size
      and is_real(first, parsed, input_shapes, given)
      and is_real(second, parsed, input_shapes, given)
  }

  // Ellipses only conflict in sizes that line up, and the error shows the first two that do.
  claim if fails :ellipsis_conflict(first, second) and syntax.parse(expression) returns parsed {
    is_first_disagreement(first, second, parsed.inputs, input_shapes)
  }

  // Only an expression that asks for no sum or repeat is refused for one, and the error shows the
  // first input that needs it.
  claim if fails :unasked_repeat(short, longest) and syntax.parse(expression) returns parsed {
    only_rearranges(parsed) and is_first_repeat(short, longest, parsed.inputs, input_shapes)
  }

  // Two arrays that share a number never get a plan, whatever the shapes and the given sizes, and
  // no other expression is refused for one.
  claim if syntax.parse(expression) returns parsed {
    (fails :shared_number(_, _, _)) == shares_a_number(parsed)
  }

  // Both places that are shown hold the number, and they're in different arrays.
  claim if fails :shared_number(number, first, second) {
    number != 1
      and syntax.is_written_at(number, first, expression)
      and syntax.is_written_at(number, second, expression)
      and syntax.parse(expression) returns parsed
      and is_in_two_arrays(number, first, second, parsed)
  }

  // Only a call with a limit is refused for one, and it's told that limit and a higher one.
  claim if fails :over_limit(over) { limit == over.limit and over.needed > over.limit }

  // It's told that another order may need less just when it had a quick search.
  claim if fails :over_limit(over) {
    over.may_need_less == (order is :cheapest and input_shapes.size > 10)
  }

  written = syntax.parse(expression)
  numbers.check_unshared(written)
  laid_out = layout.lay_out(written, input_shapes, given)

  // What the solver may say of the equations is true of the call too.
  proof plan_proofs.stated_uses_are_real(written, input_shapes, given, laid_out)

  // If they have no solution, then no sizes fit.
  proof plan_proofs.no_sizes_fit_if_unsolvable(written, input_shapes, given, laid_out)
  proof plan_proofs.explanations_show_enough(written, input_shapes, given, laid_out)
  solution = solver.solve(laid_out.equations)
  chosen = orders.Problem { input_shapes, layout: laid_out, sizes: solution }.choose(order, limit)

  sizes = solver.named_sizes(solution)
  proof plan_proofs.sizes_are_right(written, input_shapes, given, laid_out, solution, sizes)
  proof plan_proofs.no_other_sizes_fit(written, input_shapes, given, laid_out, solution, sizes)
  proof plan_proofs.rearranging_needs_no_repeat(written, input_shapes, given, laid_out, solution)
  Plan {
    input_shapes,
    output_shape: chosen.output_shape,
    steps: chosen.steps,
    sizes,
    cost: chosen.figures.cost,
    peak: chosen.figures.peak,
  }
}
