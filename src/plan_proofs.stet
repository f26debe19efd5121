// Carries what's proved of the solver's equations over to the expression that the caller wrote.

import ./errors { BadGroup, Use }
import ./layout {
  Axis, Equation, Layout, has_equation, has_every_equation, has_groups_of, has_number_equations,
  has_only_true_equations, is_true, item_groups, pattern_groups, term_axes,
}
import ./meaning {
  are_lined_up, are_only_sizes, are_right_sizes, covered_in, from_end, group_size, has_name,
  has_shown_sizes, have_same_ranks, is_bare_ellipsis, is_real, is_whole_axis, is_within,
  longest_before, longest_covered, mentions, no_sizes_fit, only_rearranges, output_shape_of,
  shape_of, shows_enough, word_size,
}
import ./names { names_match }
import ./planner { keeps_every_axis, lacks_only_ones }
import ./repeats { has_no_unasked_repeat }
import ./shapes { product, product_of_join }
import ./solver {
  Guess, Sizes, are_names_of, axis_size, explains, is_derived, is_origin, is_stated, is_unsolvable,
  satisfies, settled_size_is_forced, size_or_one, solved_shape,
}
import ./syntax { Expression, Item, Term }

// All that `lay_out` and `solve` claim.
pub spec fn is_solution(
  expression: Expression,
  shapes: [List<Int>],
  given: [(Str, Int)],
  layout: Layout,
  solution: Sizes,
) -> Bool {
  has_groups_of(layout, expression, shapes)
    and has_every_equation(layout, expression, shapes, given)
    and has_only_true_equations(layout, expression, shapes, given)
    and names_match(expression, given)
    and are_lined_up(expression.inputs, shapes)
    and (every equation in layout.equations { satisfies(solution, equation) })
    and is_derived(solution.entry_list(), layout.equations)
}

pub proof fn sizes_are_right(
  expression: Expression,
  shapes: [List<Int>],
  given: [(Str, Int)],
  layout: Layout,
  solution: Sizes,
  sizes: Map<Text, Int>,
) {
  require is_solution(expression, shapes, given, layout, solution), are_names_of(sizes, solution)
  claim are_right_sizes(sizes, expression, shapes, given)
  claim solved_shape(layout.output, solution) == output_shape_of(expression, sizes, shapes)

  covered = longest_covered(expression.inputs, shapes)
  prove every at, input in expression.inputs {
    shape_of(input.items, sizes, covered_in(at, expression.inputs, shapes)) == shapes[at]
  } by {
    ellipsis_is_solved(expression, shapes, given, layout, solution, at)
    numbers_are_solved(input.items, layout.equations, solution)
    solved_shape_is_written(input.items, solution, sizes, covered_in(at, expression.inputs, shapes))
  }

  // The output's ellipsis is the longest of theirs.
  longest = longest_before(expression.inputs.size, expression.inputs, shapes)
  ellipsis_is_solved(expression, shapes, given, layout, solution, longest)

  // The output's numbers have their sizes too.
  numbers_are_solved(expression.output.items, layout.equations, solution)

  // So its shape follows from its groups, as each input's did.
  solved_shape_is_written(expression.output.items, solution, sizes, covered)

  prove every (name, size) in given { sizes.get(name) == size } by {
    lone_axis_is_solved(:name(name), size, layout.equations, solution)
  }

  prove every name: Text { sizes.has(name) == has_name(expression, name) } by {
    if has_name(expression, name) {
      name_is_solved(expression, shapes, given, layout, solution, name)
    }

    if sizes.has(name) {
      solved_name_is_written(expression, shapes, given, layout, solution, name)
    }
  }
}

proof fn name_is_solved(
  expression: Expression,
  shapes: [List<Int>],
  given: [(Str, Int)],
  layout: Layout,
  solution: Sizes,
  name: Text,
) {
  require is_solution(expression, shapes, given, layout, solution), has_name(expression, name)
  claim solution.has(:name(name))

  if expression.inputs.find_where(input => mentions(input.items, :name(name))) is some(at) {
    rank = covered_in(at, expression.inputs, shapes).size
    axes_of_groups(expression.inputs[at].items, rank, :name(name))
    prove any group in layout.inputs[at] { group.has(:name(name)) }
  }
}

proof fn solved_name_is_written(
  expression: Expression,
  shapes: [List<Int>],
  given: [(Str, Int)],
  layout: Layout,
  solution: Sizes,
  name: Text,
) {
  require is_solution(expression, shapes, given, layout, solution), solution.has(:name(name))
  claim has_name(expression, name)

  equation = layout.equations.first_where(each => each.axes.has(:name(name))) else return
  if equation.source is :input(place) {
    rank = covered_in(place.input, expression.inputs, shapes).size
    axes_of_groups(expression.inputs[place.input].items, rank, :name(name))
  }
}

spec fn has_axis(items: [Item], rank: Size, axis: Axis) -> Bool {
  any item in items {
    any term in item.terms { is_axis_of(term, rank, axis) }
  }
}

spec fn is_axis_of(term: Term, rank: Size, axis: Axis) -> Bool {
  match axis {
    :name(name) => term.word == :name(name)
    :number(size, start) => term.word == :number(size) and size != 1 and start == term.span.start
    :ellipsis(index) => term.word is :ellipsis and index < rank
  }
}

proof fn axes_of_groups(items: [Item], rank: Size, axis: Axis) {
  claim pattern_groups(items, rank).any(group => group.has(axis)) == has_axis(items, rank, axis)

  last = items.last() else return
  axes_of_groups(items[..items.size - 1], rank, axis)
  axes_of_item(last, rank, axis)
}

proof fn axes_of_item(item: Item, rank: Size, axis: Axis) {
  claim item_groups(item, rank).any(group => group.has(axis))
    == item.terms.any(term => is_axis_of(term, rank, axis))

  prove every term in item.terms {
    term_axes(term, rank).has(axis) == is_axis_of(term, rank, axis)
  } by {
    if term.word is :ellipsis and axis is :ellipsis(index) and index < rank {
      prove term_axes(term, rank)[rank - 1 - index] == axis
    }
  }
}

proof fn lone_axis_is_solved(axis: Axis, size: Int, equations: [Equation], solution: Sizes) {
  require has_equation(equations, [axis], size),
    every equation in equations { satisfies(solution, equation) }
  claim solution.get(axis)?.size == size
}

spec fn has_solved_numbers(terms: [Term], solution: Sizes) -> Bool {
  every term in terms {
    if term.word is :number(size) { solution.get(:number(size, term.span.start))?.size == size }
  }
}

spec fn has_solved_ellipsis(covered: [Int], solution: Sizes) -> Bool {
  Size.of(covered.size) is not none and every index in 0..covered.size {
    solution.get(:ellipsis(index))?.size == from_end(covered, index)
  }
}

proof fn numbers_are_solved(items: [Item], equations: [Equation], solution: Sizes) {
  require has_number_equations(equations, items),
    every equation in equations { satisfies(solution, equation) }
  claim every item in items { has_solved_numbers(item.terms, solution) }
}

proof fn ellipsis_is_solved(
  expression: Expression,
  shapes: [List<Int>],
  given: [(Str, Int)],
  layout: Layout,
  solution: Sizes,
  input: Int,
) {
  require is_solution(expression, shapes, given, layout, solution)
  claim has_solved_ellipsis(covered_in(input, expression.inputs, shapes), solution)

  covered = covered_in(input, expression.inputs, shapes)
  pattern = expression.inputs.get(input) else return
  start = pattern.items.find_where(item => is_bare_ellipsis(item)) else return
  prove every index in 0..covered.size {
    solution.get(:ellipsis(index))?.size == from_end(covered, index)
  } by {
    place_of_ellipsis(pattern.items, covered.size, start, index)
    lone_axis_is_solved(:ellipsis(index), from_end(covered, index), layout.equations, solution)
  }
}

proof fn place_of_ellipsis(items: [Item], rank: Size, start: Int, index: Size) {
  require items.find_where(item => is_bare_ellipsis(item)) == start, index < rank
  claim pattern_groups(items, rank).get(start + rank - 1 - index) == [Axis.ellipsis(index)]

  before = items[..items.size - 1]
  prove pattern_groups(items, rank)
    == pattern_groups(before, rank) + item_groups(items[before.size], rank)
  if start < before.size { place_of_ellipsis(before, rank, start, index) }
}

// Whether `size_of` gives each axis of these terms the size that's written for it.
spec fn agrees(
  size_of: fn(Axis) -> Int,
  terms: [Term],
  sizes: Map<Text, Int>,
  covered: [Int],
) -> Bool {
  Size.of(covered.size) is not none
    and (every index in 0..covered.size { size_of(:ellipsis(index)) == from_end(covered, index) })
    and every term in terms {
      match term.word {
        :name(name) => size_of(:name(name)) == (sizes.get(name) else 1)
        :number(size) => size_of(:number(size, term.span.start)) == size
        :ellipsis => true
      }
    }
}

proof fn solved_shape_is_written(
  items: [Item],
  solution: Sizes,
  sizes: Map<Text, Int>,
  covered: [Int],
) {
  require are_names_of(sizes, solution), has_solved_ellipsis(covered, solution)
  require every item in items { has_solved_numbers(item.terms, solution) }
  claim solved_shape(pattern_groups(items, covered.size), solution)
    == shape_of(items, sizes, covered)

  shape_of_groups(items, axis => size_or_one(axis, solution), sizes, covered)
}

proof fn shape_of_groups(
  items: [Item],
  size_of: fn(Axis) -> Int,
  sizes: Map<Text, Int>,
  covered: [Int],
) {
  require Size.of(covered.size) is not none,
    every item in items { agrees(size_of, item.terms, sizes, covered) }
  claim pattern_groups(items, covered.size).map(group => product(group.map(size_of)))
    == shape_of(items, sizes, covered)

  last = items.last() else return
  before = items[..items.size - 1]
  shape_of_groups(before, size_of, sizes, covered)
  size_of_group(last.terms, size_of, sizes, covered)
  prove pattern_groups(items, covered.size)
    == pattern_groups(before, covered.size) + item_groups(last, covered.size)
  prove item_groups(last, covered.size).map(group => product(group.map(size_of)))
    == if is_bare_ellipsis(last) { covered } else { [group_size(last.terms, sizes, covered)] }
}

proof fn size_of_group(
  terms: [Term],
  size_of: fn(Axis) -> Int,
  sizes: Map<Text, Int>,
  covered: [Int],
) {
  require agrees(size_of, terms, sizes, covered)
  claim product(terms.flat_map(term => term_axes(term, covered.size)).map(size_of))
    == group_size(terms, sizes, covered)

  last = terms.last() else return
  before = terms[..terms.size - 1]
  size_of_group(before, size_of, sizes, covered)
  head = before.flat_map(term => term_axes(term, covered.size)).map(size_of)
  tail = term_axes(last, covered.size).map(size_of)
  prove if last.word is :ellipsis { tail == covered }
  prove product(tail) == word_size(last.word, sizes, covered)
  prove terms.flat_map(term => term_axes(term, covered.size)).map(size_of) == head + tail
  product_of_join(head, tail)
}

pub proof fn no_other_sizes_fit(
  expression: Expression,
  shapes: [List<Int>],
  given: [(Str, Int)],
  layout: Layout,
  solution: Sizes,
  sizes: Map<Text, Int>,
) {
  require is_solution(expression, shapes, given, layout, solution), are_names_of(sizes, solution)
  claim are_only_sizes(sizes, expression, shapes, given)

  sizes_are_right(expression, shapes, given, layout, solution, sizes)
  covered = longest_covered(expression.inputs, shapes)
  prove every other: Map<Text, Int> {
    if are_right_sizes(other, expression, shapes, given) {
      every name, size in sizes { other.get(name) == size }
    }
  } by {
    right_sizes_meet_equations(expression, shapes, given, layout, other)
    only_solution(
      solution,
      layout.equations,
      axis => axis_size(axis, other, covered),
      solution.size,
    )
  }
}

pub proof fn no_sizes_fit_if_unsolvable(
  expression: Expression,
  shapes: [List<Int>],
  given: [(Str, Int)],
  layout: Layout,
) {
  require Size.of(longest_covered(expression.inputs, shapes).size) is not none
  require has_only_true_equations(layout, expression, shapes, given)
  claim if is_unsolvable(layout.equations) { no_sizes_fit(expression, shapes, given) }

  covered = longest_covered(expression.inputs, shapes)
  prove every sizes: Map<Text, Int> {
    if are_right_sizes(sizes, expression, shapes, given) { not is_unsolvable(layout.equations) }
  } by {
    right_sizes_meet_equations(expression, shapes, given, layout, sizes)
    prove Guess { named: sizes, covered }.solves(layout.equations)
  }
}

proof fn right_sizes_meet_equations(
  expression: Expression,
  shapes: [List<Int>],
  given: [(Str, Int)],
  layout: Layout,
  sizes: Map<Text, Int>,
) {
  spec covered = longest_covered(expression.inputs, shapes)

  require Size.of(covered.size) is not none
  require has_only_true_equations(layout, expression, shapes, given)
  require are_right_sizes(sizes, expression, shapes, given)

  claim every equation in layout.equations {
    product(equation.axes.map(axis => axis_size(axis, sizes, covered))) == equation.size
  } by {
    right_sizes_meet_equation(expression, shapes, given, equation, sizes)
  }
}

proof fn right_sizes_meet_equation(
  expression: Expression,
  shapes: [List<Int>],
  given: [(Str, Int)],
  equation: Equation,
  sizes: Map<Text, Int>,
) {
  spec covered = longest_covered(expression.inputs, shapes)

  require Size.of(covered.size) is not none
  require is_true(equation, expression.inputs, shapes, given)
  require are_right_sizes(sizes, expression, shapes, given)

  claim product(equation.axes.map(axis => axis_size(axis, sizes, covered))) == equation.size

  :input(place) = equation.source else return
  shape_of_groups(
    expression.inputs[place.input].items,
    axis => axis_size(axis, sizes, covered),
    sizes,
    covered_in(place.input, expression.inputs, shapes),
  )
}

pub proof fn explanations_show_enough(
  expression: Expression,
  shapes: [List<Int>],
  given: [(Str, Int)],
  layout: Layout,
) {
  require Size.of(longest_covered(expression.inputs, shapes).size) is not none
  require has_only_true_equations(layout, expression, shapes, given)
  claim every group: BadGroup {
    if explains(group, layout.equations) {
      has_shown_sizes(group, shapes, given) and shows_enough(group, expression, shapes)
    }
  } by {
    explanation_shows_enough(group, expression, shapes, given, layout)
  }
}

proof fn explanation_shows_enough(
  group: BadGroup,
  expression: Expression,
  shapes: [List<Int>],
  given: [(Str, Int)],
  layout: Layout,
) {
  require Size.of(longest_covered(expression.inputs, shapes).size) is not none
  require has_only_true_equations(layout, expression, shapes, given)
  require explains(group, layout.equations)
  claim has_shown_sizes(group, shapes, given)
  claim shows_enough(group, expression, shapes)

  prove every others: List<List<Int>> {
    every other_given: List<(Str, Int)> {
      every sizes: Map<Text, Int> {
        if have_same_ranks(shapes, others) and has_shown_sizes(group, others, other_given) {
          not are_right_sizes(sizes, expression, others, other_given)
        }
      }
    }
  } by {
    shown_sizes_rule_out(group, expression, shapes, given, layout, others, other_given, sizes)
  }
}

proof fn shown_sizes_rule_out(
  group: BadGroup,
  expression: Expression,
  shapes: [List<Int>],
  given: [(Str, Int)],
  layout: Layout,
  others: [List<Int>],
  other_given: [(Str, Int)],
  sizes: Map<Text, Int>,
) {
  require Size.of(longest_covered(expression.inputs, shapes).size) is not none
  require has_only_true_equations(layout, expression, shapes, given)
  require explains(group, layout.equations)
  require have_same_ranks(shapes, others), has_shown_sizes(group, others, other_given)
  require Size.of(longest_covered(expression.inputs, others).size) is not none
  claim not are_right_sizes(sizes, expression, others, other_given)

  if not are_right_sizes(sizes, expression, others, other_given) { return }
  guess = Guess { named: sizes, covered: longest_covered(expression.inputs, others) }
  prove every equation in layout.equations {
    if (equation.source == group.source
          and equation.size == group.size
          and equation.axes is not [:name(_)])
        or group.origins.any(origin => is_origin(origin, equation)) {
      guess.size_of(equation.axes) == equation.size
    }
  } by {
    right_sizes_meet_equation(expression, others, other_given, equation, sizes)
  }
}

// Any sizes that meet the equations agree with the first `count` that the solver found.
proof fn only_solution(
  solution: Sizes,
  equations: [Equation],
  size_of: fn(Axis) -> Int,
  count: Int,
) {
  require 0 <= count <= solution.size, is_derived(solution.entry_list(), equations)
  require every equation in equations {
    satisfies(solution, equation) and product(equation.axes.map(size_of)) == equation.size
  }

  decreases count
  claim every entry in solution.entry_list()[..count] { size_of(entry.key) == entry.value.size }

  if count == 0 { return }
  only_solution(solution, equations, size_of, count - 1)
  last = solution.entry_list()[count - 1]
  settled_size_is_forced(last.value.reason, solution, count - 1, size_of)
}

pub proof fn rearranging_keeps_every_axis(
  expression: Expression,
  shapes: [List<Int>],
  given: [(Str, Int)],
  layout: Layout,
  solution: Sizes,
) {
  require is_solution(expression, shapes, given, layout, solution)
  require has_no_unasked_repeat(expression, shapes)
  claim if only_rearranges(expression) { keeps_every_axis(layout, solution) }

  if not only_rearranges(expression) { return }
  covered = longest_covered(expression.inputs, shapes)
  longest = longest_before(expression.inputs.size, expression.inputs, shapes)
  ellipsis_is_solved(expression, shapes, given, layout, solution, longest)
  prove every at, groups in layout.inputs {
    lacks_only_ones(
      groups.flat_map(group => group),
      layout.output.flat_map(group => group),
      solution,
    )
  } by {
    rank = covered_in(at, expression.inputs, shapes).size
    same_words_lack_only_ones(
      expression.inputs[at].items,
      rank,
      expression.output.items,
      covered,
      solution,
    )
  }
}

proof fn same_words_lack_only_ones(
  input: [Item],
  rank: Size,
  output: [Item],
  covered: [Int],
  solution: Sizes,
) {
  spec axes = pattern_groups(input, rank).flat_map(group => group)
  spec whole = pattern_groups(output, covered.size).flat_map(group => group)

  require has_solved_ellipsis(covered, solution), rank <= covered.size
  require is_within(input, output), is_within(output, input)
  require every index in rank..covered.size { from_end(covered, index) == 1 }

  claim lacks_only_ones(axes, whole, solution)

  // Nothing is summed.
  prove every axis in axes { whole.has(axis) } by {
    axes_of_groups(input, rank, axis)
    axes_of_groups(output, covered.size, axis)
  }

  // Nothing is repeated.
  prove every axis in whole { axes.has(axis) or solution.get(axis)?.size == 1 } by {
    axes_of_groups(input, rank, axis)
    axes_of_groups(output, covered.size, axis)
    if axis is :ellipsis(index) and index >= rank { prove from_end(covered, index) == 1 }
  }
}

pub proof fn stated_uses_are_real(
  expression: Expression,
  shapes: [List<Int>],
  given: [(Str, Int)],
  layout: Layout,
) {
  require Size.of(longest_covered(expression.inputs, shapes).size) is not none
  require has_only_true_equations(layout, expression, shapes, given)
  claim every use: Use {
    if is_stated(:name(use.name), use, layout.equations) { is_real(use, expression, shapes, given) }
  } by {
    if use.source is :input(place) {
      covered = covered_in(place.input, expression.inputs, shapes)
      lone_name_is_whole_axis(use.name, expression.inputs[place.input].items, place.axis, covered)
    }
  }
}

proof fn lone_name_is_whole_axis(name: Text, items: [Item], at: Int, covered: [Int]) {
  require Size.of(covered.size) is not none
  require pattern_groups(items, covered.size).get(at) == [Axis.name(name)]
  claim is_whole_axis(name, items, at, covered)

  prove every sizes: Map<Text, Int> {
    shape_of(items, sizes, covered).get(at) == (sizes.get(name) else 1)
  } by {
    shape_of_groups(items, axis => axis_size(axis, sizes, covered), sizes, covered)
  }
}
