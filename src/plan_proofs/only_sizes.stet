// No other sizes would have fitted. Any right sizes meet the equations, and those force each size
// in the order that the solver found them.

part of plan_proofs

pub proof fn no_other_sizes_fit(
  expression: Expression,
  shapes: [List<Int>],
  given: [(Str, Int)],
  layout: Layout,
  solution: Sizes,
  sizes: Map<Text, Int>,
) {
  require is_solution(expression, shapes, given, layout, solution), are_names_of(sizes, solution)
  claim are_only_sizes(sizes, expression, shapes, given)

  sizes_are_right(expression, shapes, given, layout, solution, sizes)
  covered = longest_covered(expression.inputs, shapes)
  prove every other: Map<Text, Int> {
    if are_right_sizes(other, expression, shapes, given) {
      every name, size in sizes { other.get(name) == size }
    }
  } by {
    right_sizes_meet_equations(expression, shapes, given, layout, other)
    only_solution(
      solution,
      layout.equations,
      axis => axis_size(axis, other, covered),
      solution.size,
    )
  }
}

// Any sizes that meet the equations agree with the first `count` that the solver found.
proof fn only_solution(
  solution: Sizes,
  equations: [Equation],
  size_of: fn(Axis) -> Int,
  count: Int,
) {
  require 0 <= count <= solution.size, is_derived(solution.entry_list(), equations)
  require every equation in equations {
    satisfies(solution, equation) and product(equation.axes.map(size_of)) == equation.size
  }

  decreases count
  claim every entry in solution.entry_list()[..count] { size_of(entry.key) == entry.value.size }

  if count == 0 { return }
  only_solution(solution, equations, size_of, count - 1)
  last = solution.entry_list()[count - 1]
  settled_size_is_forced(last.value.reason, solution, count - 1, size_of)
}
