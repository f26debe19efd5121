// Carries what's proved of the solver's equations over to the expression that the caller wrote.
// Each of these parts has one argument, whose public lemmas `plan` calls:
// - right_sizes: the sizes agree with the call, and give the output's shape.
// - only_sizes: no other sizes would have.
// - true_errors: an error about sizes shows real ones, which rule out a plan.
// - no_repeats: an expression that asks for no sum or repeat needs neither.
// They share the lemmas in group_lemmas and equation_lemmas, and the definitions below.

part plan_proofs/right_sizes, plan_proofs/only_sizes, plan_proofs/true_errors
part plan_proofs/no_repeats, plan_proofs/group_lemmas, plan_proofs/equation_lemmas

import ./errors { BadGroup, Use }
import ./layout {
  Axis, Equation, Layout, has_equation, has_every_equation, has_groups_of, has_number_equations,
  has_only_true_equations, is_true, item_groups, pattern_groups, term_axes,
}
import ./meaning {
  are_lined_up, are_only_sizes, are_right_sizes, covered_in, from_end, group_size, has_name,
  has_shown_sizes, have_same_ranks, is_bare_ellipsis, is_real, is_whole_axis, is_within,
  longest_before, longest_covered, mentions, no_sizes_fit, only_rearranges, output_shape_of,
  shape_of, shows_enough, word_size,
}
import ./names { names_match }
import ./planner { lacks_only_ones, needs_no_sum_or_repeat }
import ./repeats { has_no_unasked_repeat }
import ./shapes { product, product_of_join }
import ./solver {
  Guess, Sizes, are_names_of, axis_size, explains, is_derived, is_origin, is_stated, is_unsolvable,
  satisfies, settled_size_is_forced, size_or_one, solved_shape,
}
import ./syntax { Expression, Item, Term }

// A proof's lists may be of any length, but an ellipsis's axes are numbered by a Size. So a lemma
// that turns covered sizes into axes needs this, which holds of any shape that a caller can pass.
spec fn is_countable(covered: [Int]) -> Bool { Size.of(covered.size) is not none }

// Whether the layout's equations are true of the call, even if they have no solution.
pub spec fn is_true_layout(
  expression: Expression,
  shapes: [List<Int>],
  given: [(Str, Int)],
  layout: Layout,
) -> Bool {
  is_countable(longest_covered(expression.inputs, shapes))
    and has_only_true_equations(layout, expression, shapes, given)
}

// Whether the layout is the call's, and the solution meets its equations without a guess.
pub spec fn is_solution(
  expression: Expression,
  shapes: [List<Int>],
  given: [(Str, Int)],
  layout: Layout,
  solution: Sizes,
) -> Bool {
  has_groups_of(layout, expression, shapes)
    and has_every_equation(layout, expression, shapes, given)
    and has_only_true_equations(layout, expression, shapes, given)
    and names_match(expression, given)
    and are_lined_up(expression.inputs, shapes)
    and (every equation in layout.equations { satisfies(solution, equation) })
    and is_derived(solution.entry_list(), layout.equations)
}
