// The errors about sizes are true. Any right sizes meet the equations, so there are none if the
// solver shows that some of those can't be met. And a conflict's uses are in the call.

part of plan_proofs

pub proof fn stated_uses_are_real(
  expression: Expression,
  shapes: [List<Int>],
  given: [(Str, Int)],
  layout: Layout,
) {
  require is_true_layout(expression, shapes, given, layout)
  claim every use: Use {
    if is_stated(:name(use.name), use, layout.equations) { is_real(use, expression, shapes, given) }
  } by {
    if use.source is :input(place) {
      covered = covered_in(place.input, expression.inputs, shapes)
      lone_name_is_whole_axis(use.name, expression.inputs[place.input].items, place.axis, covered)
    }
  }
}

proof fn lone_name_is_whole_axis(name: Text, items: [Item], at: Int, covered: [Int]) {
  require is_countable(covered)
  require pattern_groups(items, covered.size).get(at) == [Axis.name(name)]
  claim is_whole_axis(name, items, at, covered)

  prove every sizes: Map<Text, Int> {
    shape_of(items, sizes, covered).get(at) == (sizes.get(name) else 1)
  } by {
    shape_of_groups(items, axis => axis_size(axis, sizes, covered), sizes, covered)
  }
}

pub proof fn no_sizes_fit_if_unsolvable(
  expression: Expression,
  shapes: [List<Int>],
  given: [(Str, Int)],
  layout: Layout,
) {
  require is_true_layout(expression, shapes, given, layout)
  claim if is_unsolvable(layout.equations) { no_sizes_fit(expression, shapes, given) }

  covered = longest_covered(expression.inputs, shapes)
  prove every sizes: Map<Text, Int> {
    if are_right_sizes(sizes, expression, shapes, given) { not is_unsolvable(layout.equations) }
  } by {
    right_sizes_meet_equations(expression, shapes, given, layout, sizes)
    prove Guess { named: sizes, covered }.solves(layout.equations)
  }
}

pub proof fn explanations_show_enough(
  expression: Expression,
  shapes: [List<Int>],
  given: [(Str, Int)],
  layout: Layout,
) {
  require is_true_layout(expression, shapes, given, layout)
  claim every group: BadGroup {
    if explains(group, layout.equations) {
      has_shown_sizes(group, shapes, given) and shows_enough(group, expression, shapes)
    }
  } by {
    explanation_shows_enough(group, expression, shapes, given, layout)
  }
}

proof fn explanation_shows_enough(
  group: BadGroup,
  expression: Expression,
  shapes: [List<Int>],
  given: [(Str, Int)],
  layout: Layout,
) {
  require is_true_layout(expression, shapes, given, layout)
  require explains(group, layout.equations)
  claim has_shown_sizes(group, shapes, given)
  claim shows_enough(group, expression, shapes)

  prove every others: List<List<Int>> {
    every other_given: List<(Str, Int)> {
      every sizes: Map<Text, Int> {
        if have_same_ranks(shapes, others) and has_shown_sizes(group, others, other_given) {
          not are_right_sizes(sizes, expression, others, other_given)
        }
      }
    }
  } by {
    shown_sizes_rule_out(group, expression, shapes, given, layout, others, other_given, sizes)
  }
}

proof fn shown_sizes_rule_out(
  group: BadGroup,
  expression: Expression,
  shapes: [List<Int>],
  given: [(Str, Int)],
  layout: Layout,
  others: [List<Int>],
  other_given: [(Str, Int)],
  sizes: Map<Text, Int>,
) {
  require is_true_layout(expression, shapes, given, layout)
  require explains(group, layout.equations)
  require have_same_ranks(shapes, others), has_shown_sizes(group, others, other_given)
  require is_countable(longest_covered(expression.inputs, others))
  claim not are_right_sizes(sizes, expression, others, other_given)

  if not are_right_sizes(sizes, expression, others, other_given) { return }
  guess = Guess { named: sizes, covered: longest_covered(expression.inputs, others) }
  prove every equation in layout.equations {
    if (equation.source == group.source
          and equation.size == group.size
          and equation.axes is not [:name(_)])
        or group.origins.any(origin => is_origin(origin, equation)) {
      guess.size_of(equation.axes) == equation.size
    }
  } by {
    right_sizes_meet_equation(expression, others, other_given, equation, sizes)
  }
}
