// A plan's sizes are right. The solution meets an equation for each given size, number and input
// axis, so each pattern gives its array's shape.

part of plan_proofs

pub proof fn sizes_are_right(
  expression: Expression,
  shapes: [List<Int>],
  given: [(Str, Int)],
  layout: Layout,
  solution: Sizes,
  sizes: Map<Text, Int>,
) {
  require is_solution(expression, shapes, given, layout, solution), are_names_of(sizes, solution)
  claim are_right_sizes(sizes, expression, shapes, given)
  claim solved_shape(layout.output, solution) == output_shape_of(expression, sizes, shapes)

  covered = longest_covered(expression.inputs, shapes)
  prove every at, input in expression.inputs {
    shape_of(input.items, sizes, covered_in(at, expression.inputs, shapes)) == shapes[at]
  } by {
    ellipsis_is_solved(expression, shapes, given, layout, solution, at)
    numbers_are_solved(input.items, layout.equations, solution)
    solved_shape_is_written(input.items, solution, sizes, covered_in(at, expression.inputs, shapes))
  }

  // The output's ellipsis is the longest of theirs.
  longest = longest_before(expression.inputs.size, expression.inputs, shapes)
  ellipsis_is_solved(expression, shapes, given, layout, solution, longest)

  // The output's numbers have their sizes too.
  numbers_are_solved(expression.output.items, layout.equations, solution)

  // So its shape follows from its groups, as each input's did.
  solved_shape_is_written(expression.output.items, solution, sizes, covered)

  prove every (name, size) in given { sizes.get(name) == size } by {
    lone_axis_is_solved(:name(name), size, layout.equations, solution)
  }

  prove every name: Text { sizes.has(name) == has_name(expression, name) } by {
    if has_name(expression, name) {
      name_is_solved(expression, shapes, given, layout, solution, name)
    }

    if sizes.has(name) {
      solved_name_is_written(expression, shapes, given, layout, solution, name)
    }
  }
}

proof fn name_is_solved(
  expression: Expression,
  shapes: [List<Int>],
  given: [(Str, Int)],
  layout: Layout,
  solution: Sizes,
  name: Text,
) {
  require is_solution(expression, shapes, given, layout, solution), has_name(expression, name)
  claim solution.has(:name(name))

  if expression.inputs.find_where(input => mentions(input.items, :name(name))) is some(at) {
    rank = covered_in(at, expression.inputs, shapes).size
    axes_of_groups(expression.inputs[at].items, rank, :name(name))
    prove any group in layout.inputs[at] { group.has(:name(name)) }
  }
}

proof fn solved_name_is_written(
  expression: Expression,
  shapes: [List<Int>],
  given: [(Str, Int)],
  layout: Layout,
  solution: Sizes,
  name: Text,
) {
  require is_solution(expression, shapes, given, layout, solution), solution.has(:name(name))
  claim has_name(expression, name)

  equation = layout.equations.first_where(each => each.axes.has(:name(name))) else return
  if equation.source is :input(place) {
    rank = covered_in(place.input, expression.inputs, shapes).size
    axes_of_groups(expression.inputs[place.input].items, rank, :name(name))
  }
}

spec fn has_solved_numbers(terms: [Term], solution: Sizes) -> Bool {
  every term in terms {
    if term.word is :number(size) { solution.get(:number(size, term.span.start))?.size == size }
  }
}

proof fn numbers_are_solved(items: [Item], equations: [Equation], solution: Sizes) {
  require has_number_equations(equations, items),
    every equation in equations { satisfies(solution, equation) }
  claim every item in items { has_solved_numbers(item.terms, solution) }
}

proof fn solved_shape_is_written(
  items: [Item],
  solution: Sizes,
  sizes: Map<Text, Int>,
  covered: [Int],
) {
  require are_names_of(sizes, solution), has_solved_ellipsis(covered, solution)
  require every item in items { has_solved_numbers(item.terms, solution) }
  claim solved_shape(pattern_groups(items, covered.size), solution)
    == shape_of(items, sizes, covered)

  shape_of_groups(items, axis => size_or_one(axis, solution), sizes, covered)
}
