// Matches an expression with its inputs' shapes, and lists what that says about the axes' sizes.

must only panic explicitly

import ./errors { EllipsisUse, Error, InputAxis, Source, WrongInputCount, WrongRank }
import ./syntax { Expression, Item, Pattern }

// An axis that's never split any further.
pub type Axis =
  | name(Text)
  // A number and its place in the expression. Two numbers are two axes, even if they're equal.
  | number(Int, Size)
  // One of the axes that the ellipsis covers.
  | ellipsis(Size)

// The axes that are packed into one axis of an array. The last of them varies fastest.
pub type Group = List<Axis>

// Says that the sizes of some axes multiply to `size`.
pub data Equation { axes: Group, size: Int, source: Source } where size >= 0

pub data Layout { inputs: List<List<Group>>, output: List<Group>, equations: List<Equation> }

pub fn lay_out(expression: Expression, shapes: [List<Int>], given: [(Str, Int)]) -> Layout
    fails Error {
  if shapes.size != expression.inputs.size {
    fail :wrong_input_count(WrongInputCount {
      expected: expression.inputs.size,
      actual: shapes.size,
    })
  }

  check_names(expression, given)
  ellipsis_rank = ellipsis_rank(expression.inputs, shapes)

  var equations = List<Equation>()
  for (name, size) in given { equations.push(equation([:name(name)], size, :given)) }
  for pattern in expression.inputs { add_numbers(edit equations, pattern) }
  add_numbers(edit equations, expression.output)

  var inputs = List<List<Group>>()
  for input, pattern in expression.inputs {
    var groups = List<Group>()
    for item in pattern.items {
      for group in groups_of(item, ellipsis_rank) {
        place = InputAxis { input, axis: groups.size, span: item.span }
        size = shapes[input].get(place.axis) else panic("the ranks were checked")
        equations.push(equation(group, size, :input(place)))
        groups.push(group)
      }
    }

    inputs.push(groups)
  }

  output = expression.output.items.flat_map(item => groups_of(item, ellipsis_rank))
  Layout { inputs, output, equations }
}

fn equation(take axes: Group, size: Int, source: Source) -> Equation fails Error {
  if size < 0 { fail :negative_size(size, source) }
  Equation { axes, size, source }
}

fn add_numbers(edit equations: List<Equation>, pattern: Pattern) fails Error {
  for item in pattern.items {
    for term in item.terms {
      if term.word is :number(size) {
        equations.push(equation([:number(size, term.span.start)], size, :number(term.span)))
      }
    }
  }
}

// Returns the axes of an array that an item stands for.
fn groups_of(item: Item, ellipsis_rank: Size) -> List<Group> {
  var axes = List<Axis>()
  for term in item.terms {
    match term.word {
      :name(name) => axes.push(:name(name))
      :number(1) => {}  // There's nothing to sum or repeat, so a reshape can add or drop it.
      :number(size) => axes.push(:number(size, term.span.start))
      :ellipsis => for index in 0..ellipsis_rank { axes.push(:ellipsis(index)) }
    }
  }

  if item.is_ellipsis() { axes.map(axis => List.filled(1, axis)) } else { [axes] }
}

// Checks each input's number of axes, and returns how many of them the ellipsis covers.
fn ellipsis_rank(patterns: [Pattern], shapes: [List<Int>]) -> Size fails Error {
  proved require patterns.size == shapes.size

  var first: EllipsisUse? = none
  for input, pattern in patterns {
    use = ellipsis_use(input, pattern, shapes[input]) else continue
    if first is none { first = use }
    if first is some(earlier) and earlier.sizes != use.sizes {
      fail :ellipsis_conflict(earlier, use)
    }
  }

  first?.sizes.size else 0
}

fn ellipsis_use(input: Size, pattern: Pattern, shape: [Int]) -> EllipsisUse? fails Error {
  at = pattern.items.find_where(item => item.is_ellipsis())
  fits = if at is none {
    shape.size == pattern.items.size
  } else {
    shape.size >= pattern.items.size - 1
  }

  if not fits {
    fail :wrong_rank(WrongRank { input, shape, span: pattern.span })
  }

  start = try at
  end = start + shape.size - (pattern.items.size - 1)
  EllipsisUse { input, sizes: shape[start..end], span: pattern.items[start].span }
}

// Refuses an output axis that has no size, and a size that has no axis. That's probably a
// misspelled name, and ignoring it would skip a check that the caller asked for.
fn check_names(expression: Expression, given: [(Str, Int)]) fails Error {
  var sized = Set<Text>()
  for pattern in expression.inputs { sized.add_all(names_in(pattern)) }

  in_output = names_in(expression.output)
  for (name, _) in given {
    if not sized.has(name) and not in_output.has(name) { fail :unused_size(name) }
    sized.add(name)
  }

  for item in expression.output.items {
    for term in item.terms {
      if term.word is :name(name) and not sized.has(name) { fail :missing_size(name, term.span) }
    }
  }
}

fn names_in(pattern: Pattern) -> Set<Text> {
  var names = Set<Text>()
  for item in pattern.items {
    for term in item.terms {
      if term.word is :name(name) { names.add(name) }
    }
  }

  names
}

pub Axis is Shown {
  fn text(self) -> Text {
    match self {
      :name(name) => name
      :number(size, _) => "{size}"
      :ellipsis(index) => "...[{index}]"
    }
  }
}
