// Lemmas about what meets a layout's equations. A solution gives a lone axis its stated size, and
// any right sizes are a solution.

part of plan_proofs

proof fn lone_axis_is_solved(axis: Axis, size: Int, equations: [Equation], solution: Sizes) {
  require has_equation(equations, [axis], size),
    every equation in equations { satisfies(solution, equation) }
  claim solution.get(axis)?.size == size
}

spec fn has_solved_ellipsis(covered: [Int], solution: Sizes) -> Bool {
  is_countable(covered) and every index in 0..covered.size {
    solution.get(:ellipsis(index))?.size == from_end(covered, index)
  }
}

proof fn ellipsis_is_solved(
  expression: Expression,
  shapes: [List<Int>],
  given: [(Str, Int)],
  layout: Layout,
  solution: Sizes,
  input: Int,
) {
  require is_solution(expression, shapes, given, layout, solution)
  claim has_solved_ellipsis(covered_in(input, expression.inputs, shapes), solution)

  covered = covered_in(input, expression.inputs, shapes)
  pattern = expression.inputs.get(input) else return
  start = pattern.items.find_where(item => is_bare_ellipsis(item)) else return
  prove every index in 0..covered.size {
    solution.get(:ellipsis(index))?.size == from_end(covered, index)
  } by {
    place_of_ellipsis(pattern.items, covered.size, start, index)
    lone_axis_is_solved(:ellipsis(index), from_end(covered, index), layout.equations, solution)
  }
}

proof fn right_sizes_meet_equations(
  expression: Expression,
  shapes: [List<Int>],
  given: [(Str, Int)],
  layout: Layout,
  sizes: Map<Text, Int>,
) {
  spec covered = longest_covered(expression.inputs, shapes)

  require is_true_layout(expression, shapes, given, layout)
  require are_right_sizes(sizes, expression, shapes, given)

  claim every equation in layout.equations {
    product(equation.axes.map(axis => axis_size(axis, sizes, covered))) == equation.size
  } by {
    right_sizes_meet_equation(expression, shapes, given, equation, sizes)
  }
}

proof fn right_sizes_meet_equation(
  expression: Expression,
  shapes: [List<Int>],
  given: [(Str, Int)],
  equation: Equation,
  sizes: Map<Text, Int>,
) {
  spec covered = longest_covered(expression.inputs, shapes)

  require is_countable(covered)
  require is_true(equation, expression.inputs, shapes, given)
  require are_right_sizes(sizes, expression, shapes, given)

  claim product(equation.axes.map(axis => axis_size(axis, sizes, covered))) == equation.size

  :input(place) = equation.source else return
  shape_of_groups(
    expression.inputs[place.input].items,
    axis => axis_size(axis, sizes, covered),
    sizes,
    covered_in(place.input, expression.inputs, shapes),
  )
}
