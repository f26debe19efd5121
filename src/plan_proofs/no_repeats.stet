// An expression that asks for no sum or repeat needs neither. Each input has the output's words,
// and so its axes, except for those of size 1 that a shorter ellipsis lacks.

part of plan_proofs

pub proof fn rearranging_needs_no_repeat(
  expression: Expression,
  shapes: [List<Int>],
  given: [(Str, Int)],
  layout: Layout,
  solution: Sizes,
) {
  require is_solution(expression, shapes, given, layout, solution)
  require has_no_unasked_repeat(expression, shapes)
  claim if only_rearranges(expression) { needs_no_sum_or_repeat(layout, solution) }

  if not only_rearranges(expression) { return }
  covered = longest_covered(expression.inputs, shapes)
  longest = longest_before(expression.inputs.size, expression.inputs, shapes)
  ellipsis_is_solved(expression, shapes, given, layout, solution, longest)
  prove every at, groups in layout.inputs {
    lacks_only_ones(
      groups.flat_map(group => group),
      layout.output.flat_map(group => group),
      solution,
    )
  } by {
    rank = covered_in(at, expression.inputs, shapes).size
    same_words_lack_only_ones(
      expression.inputs[at].items,
      rank,
      expression.output.items,
      covered,
      solution,
    )
  }
}

proof fn same_words_lack_only_ones(
  input: [Item],
  rank: Size,
  output: [Item],
  covered: [Int],
  solution: Sizes,
) {
  spec axes = pattern_groups(input, rank).flat_map(group => group)
  spec whole = pattern_groups(output, covered.size).flat_map(group => group)

  require has_solved_ellipsis(covered, solution), rank <= covered.size
  require is_within(input, output), is_within(output, input)
  require every index in rank..covered.size { from_end(covered, index) == 1 }

  claim lacks_only_ones(axes, whole, solution)

  // Nothing is summed.
  prove every axis in axes { whole.has(axis) } by {
    axes_of_groups(input, rank, axis)
    axes_of_groups(output, covered.size, axis)
  }

  // Nothing is repeated.
  prove every axis in whole { axes.has(axis) or solution.get(axis)?.size == 1 } by {
    axes_of_groups(input, rank, axis)
    axes_of_groups(output, covered.size, axis)
    if axis is :ellipsis(index) and index >= rank { prove from_end(covered, index) == 1 }
  }
}
