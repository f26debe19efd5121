// What an expression says about sizes and shapes, for the claims of `plan`. It's worded from the
// notation alone, and calls none of the code that it judges.

import ./errors { BadGroup, EllipsisUse, Origin, Source, Span, Use }
import ./shapes { product }
import ./syntax { Expression, Item, Pattern, Term, Word }

// Whether there's one size for each name in the expression, and these agree with every given size
// and give every input its shape, with the ellipses lined up.
pub spec fn are_right_sizes(
  sizes: Map<Text, Int>,
  expression: Expression,
  shapes: [List<Int>],
  given: [(Str, Int)],
) -> Bool {
  (every name: Text { sizes.has(name) == has_name(expression, name) })
    and (every (name, size) in given { sizes.get(name) == size })
    and expression.inputs.size == shapes.size
    and are_lined_up(expression.inputs, shapes)
    and every at, input in expression.inputs {
      shape_of(input.items, sizes, covered_by(input.items, shapes[at])) == shapes[at]
    }
}

// Whether no other size for any name would have been right.
pub spec fn are_only_sizes(
  sizes: Map<Text, Int>,
  expression: Expression,
  shapes: [List<Int>],
  given: [(Str, Int)],
) -> Bool {
  every other: Map<Text, Int> {
    if are_right_sizes(other, expression, shapes, given) {
      every name, size in sizes { other.get(name) == size }
    }
  }
}

pub spec fn no_sizes_fit(expression: Expression, shapes: [List<Int>], given: [(Str, Int)]) -> Bool {
  every sizes: Map<Text, Int> { not are_right_sizes(sizes, expression, shapes, given) }
}

// Whether no sizes would fit any call that has the sizes that the error shows, whatever its other
// axes' sizes and its other given sizes are.
pub spec fn shows_enough(group: BadGroup, expression: Expression, shapes: [List<Int>]) -> Bool {
  every others: List<List<Int>> {
    every given: List<(Str, Int)> {
      if have_same_ranks(shapes, others) and has_shown_sizes(group, others, given) {
        no_sizes_fit(expression, others, given)
      }
    }
  }
}

pub spec fn have_same_ranks(shapes: [List<Int>], others: [List<Int>]) -> Bool {
  shapes.size == others.size and every input, shape in shapes { shape.size == others[input].size }
}

// Whether a call has each size that the error shows, at the place that it's said to be.
pub spec fn has_shown_sizes(group: BadGroup, shapes: [List<Int>], given: [(Str, Int)]) -> Bool {
  has_size_at(group.source, group.size, shapes)
    and every origin in group.origins { has_origin(origin, shapes, given) }
}

pub spec fn has_origin(origin: Origin, shapes: [List<Int>], given: [(Str, Int)]) -> Bool {
  size = origin.group_size else origin.use.size
  if origin.use.source is :given {
    any (name, given_size) in given { name == origin.use.name and given_size == size }
  } else {
    has_size_at(origin.use.source, size, shapes)
  }
}

// This says nothing of a source that isn't in the shapes.
pub spec fn has_size_at(source: Source, size: Int, shapes: [List<Int>]) -> Bool {
  :input(place) = source else return true
  shape = shapes.get(place.input) else return false
  shape.get(place.axis) == size
}

pub spec fn output_shape_of(
  expression: Expression,
  sizes: Map<Text, Int>,
  shapes: [List<Int>],
) -> [Int] {
  shape_of(expression.output.items, sizes, longest_covered(expression.inputs, shapes))
}

// The shape that a pattern describes, when its names and its ellipsis have these sizes.
pub spec fn shape_of(items: [Item], sizes: Map<Text, Int>, covered: [Int]) -> [Int] {
  items.flat_map(item => if is_bare_ellipsis(item) {
    covered
  } else {
    [group_size(item.terms, sizes, covered)]
  })
}

pub spec fn group_size(terms: [Term], sizes: Map<Text, Int>, covered: [Int]) -> Int {
  product(terms.map(term => word_size(term.word, sizes, covered)))
}

pub spec fn word_size(word: Word, sizes: Map<Text, Int>, covered: [Int]) -> Int {
  match word {
    :name(name) => sizes.get(name) else 1
    :number(size) => size
    :ellipsis => product(covered)
  }
}

// The sizes of the axes that a pattern's ellipsis covers, in an array of this shape.
pub spec fn covered_by(items: [Item], shape: [Int]) -> [Int] {
  start = items.find_where(item => is_bare_ellipsis(item)) else return []
  end = shape.size - (items.size - start - 1)
  if start <= end { shape[start..end] } else { [] }
}

pub spec fn covered_in(input: Int, inputs: [Pattern], shapes: [List<Int>]) -> [Int] {
  pattern = inputs.get(input) else return []
  shape = shapes.get(input) else return []
  covered_by(pattern.items, shape)
}

// The sizes that the longest ellipsis covers, which are those of the output's.
pub spec fn longest_covered(inputs: [Pattern], shapes: [List<Int>]) -> [Int] {
  covered_in(longest_before(inputs.size, inputs, shapes), inputs, shapes)
}

// Which of the first `count` inputs has the longest ellipsis, or -1 if none covers an axis.
pub spec fn longest_before(count: Int, inputs: [Pattern], shapes: [List<Int>]) -> Int {
  decreases max(count, 0)
  claim -1 <= result < max(count, 0)

  if count <= 0 { return -1 }
  earlier = longest_before(count - 1, inputs, shapes)
  is_longer = covered_in(count - 1, inputs, shapes).size > covered_in(earlier, inputs, shapes).size
  if is_longer { count - 1 } else { earlier }
}

// Whether each input's ellipsis covers the last few sizes of the longest.
pub spec fn are_lined_up(inputs: [Pattern], shapes: [List<Int>]) -> Bool {
  every input in 0..inputs.size {
    is_end_of(covered_in(input, inputs, shapes), longest_covered(inputs, shapes))
  }
}

pub spec fn is_end_of(part: [Int], whole: [Int]) -> Bool {
  part.size <= whole.size and not disagree(part, whole)
}

// Whether two axes that line up from the right have different sizes.
pub spec fn disagree(a: [Int], b: [Int]) -> Bool {
  any index in 0..min(a.size, b.size) { from_end(a, index) != from_end(b, index) }
}

pub spec fn from_end(sizes: [Int], index: Int) -> Int { sizes.get(sizes.size - 1 - index) else 1 }

// Whether `second` is the leftmost ellipsis that disagrees with an earlier one, and `first` is the
// leftmost that it disagrees with.
pub spec fn is_first_disagreement(
  first: EllipsisUse,
  second: EllipsisUse,
  inputs: [Pattern],
  shapes: [List<Int>],
) -> Bool {
  is_real_ellipsis(first, inputs, shapes)
    and is_real_ellipsis(second, inputs, shapes)
    and first.input < second.input
    and disagree(first.sizes, second.sizes)
    and (every input in 0..first.input {
      not disagree(covered_in(input, inputs, shapes), second.sizes)
    })
    and every later in 0..second.input {
      every input in 0..later {
        not disagree(covered_in(input, inputs, shapes), covered_in(later, inputs, shapes))
      }
    }
}

// Whether the use points to its input's ellipsis, and has all the sizes that that covers.
pub spec fn is_real_ellipsis(use: EllipsisUse, inputs: [Pattern], shapes: [List<Int>]) -> Bool {
  pattern = inputs.get(use.input) else return false
  use.sizes == covered_in(use.input, inputs, shapes)
    and any item in pattern.items { is_bare_ellipsis(item) and item.span == use.span }
}

pub spec fn is_bare_ellipsis(item: Item) -> Bool {
  not item.is_group and item.terms.any(term => term.word is :ellipsis)
}

pub spec fn mentions(items: [Item], word: Word) -> Bool {
  any item in items {
    any term in item.terms { term.word == word }
  }
}

pub spec fn has_name(expression: Expression, name: Text) -> Bool {
  mentions(expression.output.items, :name(name))
    or any input in expression.inputs { mentions(input.items, :name(name)) }
}

// Whether the expression asks for no sum and no repeat, because every input has just the axes that
// the output has. An ellipsis counts as one axis, whatever it covers.
pub spec fn only_rearranges(expression: Expression) -> Bool {
  every input in expression.inputs {
    is_within(input.items, expression.output.items)
      and is_within(expression.output.items, input.items)
  }
}

// Whether this input's ellipsis lacks an axis of the longest whose size isn't 1.
pub spec fn needs_repeat(input: Int, inputs: [Pattern], shapes: [List<Int>]) -> Bool {
  longest = longest_covered(inputs, shapes)
  any index in covered_in(input, inputs, shapes).size..longest.size {
    from_end(longest, index) != 1
  }
}

// Whether `short` is the leftmost ellipsis that needs a repeat, and `longest` is the leftmost
// that's as long as any.
pub spec fn is_first_repeat(
  short: EllipsisUse,
  longest: EllipsisUse,
  inputs: [Pattern],
  shapes: [List<Int>],
) -> Bool {
  is_real_ellipsis(short, inputs, shapes)
    and is_real_ellipsis(longest, inputs, shapes)
    and are_lined_up(inputs, shapes)
    and needs_repeat(short.input, inputs, shapes)
    and (every input in 0..short.input { not needs_repeat(input, inputs, shapes) })
    and longest.sizes == longest_covered(inputs, shapes)
    and every input in 0..longest.input {
      covered_in(input, inputs, shapes).size < longest.sizes.size
    }
}

// A number other than 1 is an axis of its own, so no other pattern has it.
pub spec fn is_within(items: [Item], others: [Item]) -> Bool {
  every item in items {
    every term in item.terms {
      if term.word is :number(size) { size == 1 } else { mentions(others, term.word) }
    }
  }
}

// Whether the caller really did give this name this size, at the place that the use points to.
pub spec fn is_real(
  use: Use,
  expression: Expression,
  shapes: [List<Int>],
  given: [(Str, Int)],
) -> Bool {
  match use.source {
    :given => any (name, size) in given { name == use.name and size == use.size }
    :number(_) => false
    :input(place) => {
      pattern = expression.inputs.get(place.input) else return false
      shape = shapes.get(place.input) else return false
      covered = covered_by(pattern.items, shape)
      shape.get(place.axis) == use.size
        and is_whole_axis(use.name, pattern.items, place.axis, covered)
        and any item in pattern.items {
          item.span == place.span and mentions([item], :name(use.name))
        }
    }
  }
}

// Whether this axis of the pattern always has the name's size, and not some multiple of it or
// another name's.
pub spec fn is_whole_axis(name: Text, items: [Item], axis: Int, covered: [Int]) -> Bool {
  every sizes: Map<Text, Int> {
    shape_of(items, sizes, covered).get(axis) == (sizes.get(name) else 1)
  }
}

// Whether a number other than 1 is in two inputs, or in an input and the output.
pub spec fn shares_a_number(expression: Expression) -> Bool {
  any at, input in expression.inputs {
    have_same_number(expression.output, input)
      or any earlier in expression.inputs[..at] { have_same_number(input, earlier) }
  }
}

pub spec fn have_same_number(pattern: Pattern, other: Pattern) -> Bool {
  any item in pattern.items {
    any term in item.terms {
      term.word is :number(number) and number != 1 and mentions(other.items, :number(number))
    }
  }
}

// Whether an input has this number at `first`, and a later input or the output has it at `second`.
pub spec fn is_in_two_arrays(
  number: Int,
  first: Span,
  second: Span,
  expression: Expression,
) -> Bool {
  any at, input in expression.inputs {
    has_number_at(input, number, first)
      and (has_number_at(expression.output, number, second)
        or any later in expression.inputs[at + 1..] { has_number_at(later, number, second) })
  }
}

pub spec fn has_number_at(pattern: Pattern, number: Int, span: Span) -> Bool {
  any item in pattern.items {
    any term in item.terms {
      term.word is :number(each) and each == number and term.span == span
    }
  }
}
