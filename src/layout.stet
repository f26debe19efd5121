// Matches an expression with its inputs' shapes, and lists what that says about the axes' sizes.

must only panic explicitly

part layout_proofs

import ./errors { EllipsisUse, Error, InputAxis, Source, WrongInputCount, WrongRank }
import ./meaning {
  are_lined_up, covered_by, covered_in, disagree, is_bare_ellipsis, is_end_of,
  is_first_disagreement, is_first_repeat, is_real_ellipsis, is_within, longest_before,
  longest_covered, needs_repeat, only_rearranges,
}
import ./names { check_names, names_match }
import ./syntax { Expression, Item, Pattern, Term, Word, has_one_ellipsis_at_most }

// An axis that's never split any further.
pub type Axis =
  | name(Text)
  // A number and its place in the expression. Two numbers are two axes, even if they're equal.
  | number(Int, Size)
  // One of the axes that an ellipsis covers. The last is 0, so ellipses line up from the right.
  | ellipsis(Size)

// The axes that are packed into one axis of an array. The last of them varies fastest.
pub type Group = List<Axis>

// Says that the sizes of some axes multiply to `size`.
pub data Equation { axes: Group, size: Int, source: Source } where size >= 0

pub data Layout { inputs: List<List<Group>>, output: List<Group>, equations: List<Equation> }

pub fn lay_out(expression: Expression, shapes: [List<Int>], given: [(Str, Int)]) -> Layout
    fails Error {
  proved require every input in expression.inputs { has_one_ellipsis_at_most(input.items) }

  claim if succeeds { has_groups_of(result, expression, shapes) }
  claim if succeeds { has_every_equation(result, expression, shapes, given) }
  claim if succeeds { has_only_true_equations(result, expression, shapes, given) }
  claim if succeeds { names_match(expression, given) }
  claim if succeeds { are_lined_up(expression.inputs, shapes) }
  claim if fails :ellipsis_conflict(first, second) {
    is_first_disagreement(first, second, expression.inputs, shapes)
  }

  claim if succeeds { has_no_unasked_repeat(expression, shapes) }
  claim if fails :unasked_repeat(short, longest) {
    only_rearranges(expression) and is_first_repeat(short, longest, expression.inputs, shapes)
  }

  claim never fails :conflict(_, _) | :group_mismatch(_) | :uneven_split(_)
  claim never fails :shared_number(_, _, _) | :over_limit(_)

  if shapes.size != expression.inputs.size {
    fail :wrong_input_count(WrongInputCount {
      expected: expression.inputs.size,
      actual: shapes.size,
    })
  }

  check_names(expression, given)
  ranks = ellipsis_ranks(expression.inputs, shapes)

  var equations = known_equations(expression, given), inputs = List<List<Group>>()
  spec known = equations
  for input, pattern in expression.inputs {
    invariant inputs.size == input and known.is_prefix_of(equations)

    proof count_groups(pattern.items, ranks[input])
    inputs.push(add_input(edit equations, input, pattern, shapes[input], ranks[input]))
  }

  check_repeats(expression, shapes, ranks)
  longest = ranks.max() else 0
  output = expression.output.items.flat_map(item => groups_of(item, longest))
  Layout { inputs, output, equations }
}

// Returns the equations that don't depend on any shape.
fn known_equations(expression: Expression, given: [(Str, Int)]) -> List<Equation> fails Error {
  claim succeeds or fails :negative_size(_, _)
  claim if succeeds { has_known_equations(result, expression, given) }
  claim if succeeds {
    every each in result { is_true_of_any_shape(each, given) }
  }

  var equations = List<Equation>()
  for at, (name, size) in given {
    invariant every (done, done_size) in given[..at] {
      has_equation(equations, [:name(done)], done_size)
    }

    equations.push(equation([:name(name)], size, :given))
  }

  for at, pattern in expression.inputs {
    invariant every done in expression.inputs[..at] { has_number_equations(equations, done.items) }

    add_numbers(edit equations, pattern)
  }

  add_numbers(edit equations, expression.output)
  equations
}

// Adds an equation for each of an input's axes, and returns their groups.
fn add_input(
  edit equations: List<Equation>,
  input: Size,
  pattern: Pattern,
  shape: [Int],
  ellipsis_rank: Size,
) -> List<Group> fails Error {
  spec start = (old equations).size

  claim succeeds or fails :negative_size(_, _)
  claim (old equations).is_prefix_of(equations)
  claim if succeeds {
    result == pattern_groups(pattern.items, ellipsis_rank)
      and describe_input(equations[start..], input, result, pattern, shape, ellipsis_rank)
  }

  var groups = List<Group>()
  for item in pattern.items {
    invariant describe_input(equations[start..], input, groups, pattern, shape, ellipsis_rank)

    spec before = groups
    for index, group in groups_of(item, ellipsis_rank) {
      invariant groups == before + item_groups(item, ellipsis_rank)[..index]

      place = InputAxis { input, axis: groups.size, span: item.span }
      size = shape.get(place.axis) else panic("the ranks were checked")
      equations.push(equation(group, size, :input(place)))
      groups.push(group)
    }
  }

  groups
}

fn equation(take axes: Group, size: Int, source: Source) -> Equation fails Error {
  if size < 0 { fail :negative_size(size, source) }
  Equation { axes, size, source }
}

fn add_numbers(edit equations: List<Equation>, pattern: Pattern) fails Error {
  claim (old equations).is_prefix_of(equations)
  claim if succeeds { has_number_equations(equations, pattern.items) }
  claim every each in equations[(old equations).size..] { is_number_equation(each) }

  pattern.each_term(term => {
    if term.word is :number(size) {
      equations.push(equation([:number(size, term.span.start)], size, :number(term.span)))
    }
  })
}

// Returns the axes of an array that an item stands for.
fn groups_of(item: Item, ellipsis_rank: Size) -> List<Group> {
  claim result == item_groups(item, ellipsis_rank)

  var axes = List<Axis>()
  for at, term in item.terms {
    invariant axes == item.terms[..at].flat_map(done => term_axes(done, ellipsis_rank))

    match term.word {
      :name(name) => axes.push(:name(name))
      :number(1) => {}  // There's nothing to sum or repeat, so a reshape can add or drop it.
      :number(size) => axes.push(:number(size, term.span.start))
      :ellipsis => for index in reverse 0..ellipsis_rank { axes.push(:ellipsis(index)) }
    }
  }

  if item.is_ellipsis() { axes.map(axis => List.filled(1, axis)) } else { [axes] }
}

// Checks each input's number of axes, and returns how many of them its ellipsis covers.
fn ellipsis_ranks(patterns: [Pattern], shapes: [List<Int>]) -> List<Size> fails Error {
  proved require patterns.size == shapes.size
  claim succeeds or fails :wrong_rank(_) | :ellipsis_conflict(_, _)
  claim if fails :ellipsis_conflict(first, second) {
    is_first_disagreement(first, second, patterns, shapes)
  }

  claim if succeeds { are_lined_up(patterns, shapes) }
  claim if succeeds { are_ranks_of(result, patterns, shapes) }

  var ranks = List<Size>(), earlier = List<EllipsisUse>(), longest = List<Int>()
  for input, pattern in patterns {
    invariant longest == covered_in(longest_before(input, patterns, shapes), patterns, shapes)
    invariant every done in 0..input { is_end_of(covered_in(done, patterns, shapes), longest) }
    invariant ranks.size == input and every done, rank in ranks {
      rank == covered_in(done, patterns, shapes).size
        and shapes[done].size == rank_of(patterns[done].items, rank)
    }

    invariant every use in earlier {
      use.input < input and is_real_ellipsis(use, patterns, shapes)
    }

    invariant every i, use in earlier {
      every j in 0..i { earlier[j].input < use.input }
    }

    invariant every done in 0..input {
      covered_in(done, patterns, shapes).is_empty() or any use in earlier { use.input == done }
    }

    found = ellipsis_use(input, pattern, shapes[input])
    ranks.push(found?.sizes.size else 0)
    use = found else continue

    // The longest ends with each earlier one, so sizes that line up with it line up with them all.
    if not line_up(longest, use.sizes) {
      first = earlier.first_where(other => not line_up(other.sizes, use.sizes))
        else panic("the longest is one of the earlier ones")
      fail :ellipsis_conflict(first, use)
    }

    if use.sizes.size > longest.size { longest = use.sizes }
    earlier.push(use)
  }

  ranks
}

fn line_up(a: [Int], b: [Int]) -> Bool {
  claim result == (not disagree(a, b))

  a.ends_with(b) or b.ends_with(a)
}

fn ellipsis_use(input: Size, pattern: Pattern, shape: [Int]) -> EllipsisUse? fails Error {
  claim if succeeds {
    (result is not none) == pattern.items.any(item => is_bare_ellipsis(item))
  }

  claim if succeeds {
    shape.size == rank_of(pattern.items, result?.sizes.size else 0)
  }

  claim if succeeds and result is some(use) {
    use.input == input
      and use.sizes == covered_by(pattern.items, shape)
      and any item in pattern.items { is_bare_ellipsis(item) and item.span == use.span }
  }

  at = pattern.items.find_where(item => item.is_ellipsis())
  fits = if at is none {
    shape.size == pattern.items.size
  } else {
    shape.size >= pattern.items.size - 1
  }

  if not fits {
    fail :wrong_rank(WrongRank { input, shape, span: pattern.span })
  }

  start = try at
  end = start + shape.size - (pattern.items.size - 1)
  EllipsisUse { input, sizes: shape[start..end], span: pattern.items[start].span }
}

// Refuses an ellipsis that's too short for an expression that asks for no sum or repeat. Its input
// has probably lost an axis by mistake.
fn check_repeats(expression: Expression, shapes: [List<Int>], ranks: [Size]) fails Error {
  proved require are_ranks_of(ranks, expression.inputs, shapes),
    are_lined_up(expression.inputs, shapes)
  claim succeeds or fails :unasked_repeat(_, _)
  claim if succeeds { has_no_unasked_repeat(expression, shapes) }
  claim if fails :unasked_repeat(short, longest) {
    only_rearranges(expression) and is_first_repeat(short, longest, expression.inputs, shapes)
  }

  at = ranks.find(ranks.max() else return) else panic("the largest is one of them")
  longest = ellipsis_use(at, expression.inputs[at], shapes[at]) else return

  // A reshape can add the axes of size 1 at the front.
  leading_ones = longest.sizes.find_where(size => size != 1) else return
  input = ranks.find_where(rank => rank < longest.sizes.size - leading_ones) else return
  if asks_for_sum_or_repeat(expression) { return }

  short = ellipsis_use(input, expression.inputs[input], shapes[input])
    else panic("every array has an ellipsis")
  fail :unasked_repeat(short, longest)
}

// A number is an axis that no other array has.
fn asks_for_sum_or_repeat(expression: Expression) -> Bool {
  claim result == (not only_rearranges(expression))

  in_output = expression.output.axis_words()
  for input in expression.inputs {
    in_input = input.axis_words()
    prove is_within(input.items, expression.output.items)
      == every word in in_input { word is not :number(_) and in_output.has(word) }
    prove is_within(expression.output.items, input.items)
      == every word in in_output { word is not :number(_) and in_input.has(word) }
    if in_input != in_output or in_input.any(word => word is :number(_)) { return true }
  }

  false
}

pub Axis is Shown {
  fn text(self) -> Text {
    match self {
      :name(name) => name
      :number(size, _) => "{size}"
      :ellipsis(index) => "...[-{index + 1}]"
    }
  }
}
