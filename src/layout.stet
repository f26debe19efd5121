// Matches an expression with its inputs' shapes, and lists what that says about the axes' sizes.
// It leaves the names, the ranks and unasked repeats to be checked by modules of their own.

must only panic explicitly

part layout_proofs

import ./errors { Error, InputAxis, Source, WrongInputCount }
import ./meaning {
  are_lined_up, covered_by, covered_in, is_bare_ellipsis, is_first_disagreement, is_first_repeat,
  longest_covered, only_rearranges,
}
import ./names { check_names, names_match }
import ./ranks { check_ranks, covered_count, rank_of }
import ./repeats { check_repeats, has_no_unasked_repeat }
import ./syntax { Expression, Item, Pattern, Term, has_one_ellipsis_at_most }

// An axis that's never split any further.
pub type Axis =
  | name(Text)
  // A number and its place in the expression. Two numbers are two axes, even if they're equal.
  | number(Int, Size)
  // One of the axes that an ellipsis covers. The last is 0, so ellipses line up from the right.
  | ellipsis(Size)

// The axes that are packed into one axis of an array. The last of them varies fastest.
pub type Group = List<Axis>

// Says that the sizes of some axes multiply to `size`.
pub data Equation { axes: Group, size: Int, source: Source } where size >= 0

pub data Layout { inputs: List<List<Group>>, output: List<Group>, equations: List<Equation> }

pub fn lay_out(expression: Expression, shapes: [List<Int>], given: [(Str, Int)]) -> Layout
    fails Error {
  proved require every input in expression.inputs { has_one_ellipsis_at_most(input.items) }

  claim if succeeds { has_groups_of(result, expression, shapes) }
  claim if succeeds { has_every_equation(result, expression, shapes, given) }
  claim if succeeds { has_only_true_equations(result, expression, shapes, given) }
  claim if succeeds { names_match(expression, given) }
  claim if succeeds { are_lined_up(expression.inputs, shapes) }
  claim if succeeds { has_no_unasked_repeat(expression, shapes) }

  claim succeeds
    or fails :wrong_input_count(_)
    or fails :unused_size(_) | :given_spelling(_, _) | :missing_size(_, _)
    or fails :wrong_rank(_) | :ellipsis_conflict(_, _)
    or fails :negative_size(_, _) | :unasked_repeat(_, _)
  claim if fails :ellipsis_conflict(first, second) {
    is_first_disagreement(first, second, expression.inputs, shapes)
  }

  claim if fails :unasked_repeat(short, longest) {
    only_rearranges(expression) and is_first_repeat(short, longest, expression.inputs, shapes)
  }

  if shapes.size != expression.inputs.size {
    fail :wrong_input_count(WrongInputCount {
      expected: expression.inputs.size,
      actual: shapes.size,
    })
  }

  check_names(expression, given)
  ellipses = check_ranks(expression.inputs, shapes)

  var equations = known_equations(expression, given), inputs = List<List<Group>>()
  spec known = equations
  for input, pattern in expression.inputs {
    invariant inputs.size == input and known.is_prefix_of(equations)

    covered = covered_count(ellipses.uses[input])
    proof count_groups(pattern.items, covered)
    inputs.push(add_input(edit equations, input, pattern, shapes[input], covered))
  }

  check_repeats(expression, shapes, ellipses)
  longest = covered_count(ellipses.longest)
  output = expression.output.items.flat_map(item => groups_of(item, longest))
  Layout { inputs, output, equations }
}

// Returns the equations that don't depend on any shape.
fn known_equations(expression: Expression, given: [(Str, Int)]) -> List<Equation> fails Error {
  claim succeeds or fails :negative_size(_, _)
  claim if succeeds { has_known_equations(result, expression, given) }
  claim if succeeds {
    every each in result { is_true_of_any_shape(each, given) }
  }

  var equations = List<Equation>()
  for at, (name, size) in given {
    invariant every (done, done_size) in given[..at] {
      has_equation(equations, [:name(done)], done_size)
    }

    equations.push(equation([:name(name)], size, :given))
  }

  for at, pattern in expression.inputs {
    invariant every done in expression.inputs[..at] { has_number_equations(equations, done.items) }

    add_numbers(edit equations, pattern)
  }

  add_numbers(edit equations, expression.output)
  equations
}

// Adds an equation for each of an input's axes, and returns their groups.
fn add_input(
  edit equations: List<Equation>,
  input: Size,
  pattern: Pattern,
  shape: [Int],
  ellipsis_rank: Size,
) -> List<Group> fails Error {
  spec start = (old equations).size

  claim succeeds or fails :negative_size(_, _)
  claim (old equations).is_prefix_of(equations)
  claim if succeeds {
    result == pattern_groups(pattern.items, ellipsis_rank)
      and describe_input(equations[start..], input, result, pattern, shape, ellipsis_rank)
  }

  var groups = List<Group>()
  for item in pattern.items {
    invariant describe_input(equations[start..], input, groups, pattern, shape, ellipsis_rank)

    spec before = groups
    for index, group in groups_of(item, ellipsis_rank) {
      invariant groups == before + item_groups(item, ellipsis_rank)[..index]

      place = InputAxis { input, axis: groups.size, span: item.span }
      size = shape.get(place.axis) else panic("the ranks were checked")
      equations.push(equation(group, size, :input(place)))
      groups.push(group)
    }
  }

  groups
}

fn equation(take axes: Group, size: Int, source: Source) -> Equation fails Error {
  if size < 0 { fail :negative_size(size, source) }
  Equation { axes, size, source }
}

fn add_numbers(edit equations: List<Equation>, pattern: Pattern) fails Error {
  claim (old equations).is_prefix_of(equations)
  claim if succeeds { has_number_equations(equations, pattern.items) }
  claim every each in equations[(old equations).size..] { is_number_equation(each) }

  pattern.each_term(term => {
    if term.word is :number(size) {
      equations.push(equation([:number(size, term.span.start)], size, :number(term.span)))
    }
  })
}

// Returns the axes of an array that an item stands for.
fn groups_of(item: Item, ellipsis_rank: Size) -> List<Group> {
  claim result == item_groups(item, ellipsis_rank)

  var axes = List<Axis>()
  for at, term in item.terms {
    invariant axes == item.terms[..at].flat_map(done => term_axes(done, ellipsis_rank))

    match term.word {
      :name(name) => axes.push(:name(name))
      :number(1) => {}  // There's nothing to sum or repeat, so a reshape can add or drop it.
      :number(size) => axes.push(:number(size, term.span.start))
      :ellipsis => for index in reverse 0..ellipsis_rank { axes.push(:ellipsis(index)) }
    }
  }

  if item.is_ellipsis() { axes.map(axis => List.filled(1, axis)) } else { [axes] }
}

pub Axis is Shown {
  fn text(self) -> Text {
    match self {
      :name(name) => name
      :number(size, _) => "{size}"
      :ellipsis(index) => "...[-{index + 1}]"
    }
  }
}
