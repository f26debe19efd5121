// Checks that a shorter ellipsis only gets a repeat if its expression asks for a sum or a repeat.

import axes { EllipsisUse, Order, Span }
import random
import /demo/grid { carry_out }
import ./helpers/calls { byte_ranges, explained, output, random_grids, refusal }
import ./helpers/cases { Case, each_four_ellipses, random_case }
import ./helpers/model { evaluate }

fn ellipsis(input: Size, sizes: [Int], start: Size) -> EllipsisUse {
  EllipsisUse { input, sizes, span: Span { start, end: start + 3 } }
}

test "an input that has lost an axis isn't repeated along it" {
  expect refusal("..., ... -> ...", [[3, 3], [3]])
    == :unasked_repeat(ellipsis(1, [3], 5), ellipsis(0, [3, 3], 0))
}

test "nor along an empty axis" {
  error = refusal("..., ... -> ...", [[3], [0, 3]])
  expect error == :unasked_repeat(ellipsis(0, [3], 0), ellipsis(1, [0, 3], 5))
  expect error.spans() == [Span { start: 0, end: 3 }, Span { start: 5, end: 8 }]
}

test "the error shows both ellipses and how to ask for a repeat, in any order and under any limit" {
  expression = "... c, ... c -> ... c"
  error = refusal(expression, [[8, 3], [3]], [], each(none, some(5)), each(Order.all))
  expect error == :unasked_repeat(ellipsis(1, [], 7), ellipsis(0, [8], 0))
  expect error.spans() == [Span { start: 0, end: 3 }, Span { start: 7, end: 10 }]
  expect error.explain(expression)
    == "... is [] in input 1, but [8] in input 0, so a repeat of input 1 would be needed: "
      + "to ask for one, name the axes that it lacks, as in \"b ..., ... -> b ...\"\n"
      + "  ... c, ... c -> ... c\n"
      + "  ^^^    ^^^"
}

test "an input that only lacks axes of size 1 isn't blamed" {
  error = refusal("..., ..., ... -> ...", [[4, 3], [1, 4, 3], [3]])
  expect error == :unasked_repeat(ellipsis(2, [3], 10), ellipsis(1, [1, 4, 3], 5))
  expect error.spans() == [Span { start: 5, end: 8 }, Span { start: 10, end: 13 }]

  plan = axes.plan("..., ... -> ...", [[1, 3], [3]])
  expect plan.output_shape == [1, 3] and output(plan).elements == [1, 4, 9]
  expect plan.steps.all(step => step.action is not :repeat)
}

test "groups, 1s and the order of the axes don't ask for a repeat" {
  expression = each("a ..., ... a -> (... a)", "(a 1) ..., ... (a) -> 1 ... a ()")
  expect refusal(expression, [[2, 5], [2]]) is :unasked_repeat(_, _)
}

test "a name of size 1 asks for a repeat, but no way of writing 1 does" {
  plan = axes.plan("... c, ... c -> ... c r", [[2, 3], [3]], [("r", 1)])
  expect plan.output_shape == [2, 3, 1] and output(plan).elements == [1, 4, 9, 4, 10, 18]

  error = refusal("... 1, () ... -> 01 ...", [[2, 3, 1], [1, 3]])
  expect error == :unasked_repeat(ellipsis(1, [3], 10), ellipsis(0, [2, 3], 0))
  expect byte_ranges(error) == [(0, 3), (10, 13)]
}

test "ellipses that disagree keep their error" {
  expect "{refusal("..., ... -> ...", [[2, 3], [4]])}"
    == "... is [2, 3] in input 0, but [4] in input 1"
  expect refusal("..., ..., ... -> ...", [[2, 3], [3], [4]]) is :ellipsis_conflict(_, _)
}

test "an expression that asks for a sum or a repeat keeps its plan" {
  for expression in ["... c, c -> ... c", "b ..., ... -> b ..."] {
    expect output(axes.plan(expression, [[2, 3], [3]])).elements == [1, 4, 9, 4, 10, 18]
  }

  expect output(axes.plan("... c, ... c -> ...", [[2, 3], [3]])).elements == [14, 32]

  outer = axes.plan("... i, ... j -> ... i j", [[2, 1], [2]])
  expect outer.output_shape == [2, 1, 2] and output(outer).elements == [1, 2, 2, 4]
}

test "an input is repeated along a leading axis that it lacks, as along a named one" {
  plan = axes.plan("..., ... -> ... 2", [[2, 3], [3]])
  expect plan.steps == axes.plan("a b, b -> a b 2", plan.input_shapes).steps
  expect output(plan).elements == [1, 1, 4, 4, 9, 9, 4, 4, 10, 10, 18, 18]
}

// The error for a call that would need a repeat, though its expression asks for none.
fn unasked_repeat(case: Case) -> axes.Error? {
  if not case.only_rearranges() { return none }
  short = try case.inputs.find_where(input => {
    case.covered[..input.missing].any(axis => case.sizes[axis] != 1)
  })

  longest = try case.inputs.find_where(input => input.missing == 0)
  :unasked_repeat(ellipsis_use(case, short), ellipsis_use(case, longest))
}

fn ellipsis_use(case: Case, input: Size) -> EllipsisUse {
  pattern = case.inputs[input]
  item = pattern.items.first_where(item => item.is_ellipsis()) else panic("it has no ellipsis")
  EllipsisUse {
    input,
    sizes: case.covered_by(pattern).map(axis => case.sizes[axis]),
    span: item.span,
  }
}

test "a shorter ellipsis is refused just when it needs a repeat that wasn't asked for" {
  set_time_limit(120s)

  var rng = random.new(0), outcomes = Map<Text, Int>()
  for seed in 0..4_000 {
    case = random_case(u32(seed), are_arrays_alike: true).with_every_size()
    if case.inputs.all(input => input.missing == 0) { continue }

    if unasked_repeat(case) is some(error) {
      for order in axes.Order.all { expect case.plan(case.shapes(), -1, order) fails error }
      outcomes.increment("refused")
      continue
    }

    grids = random_grids(case.shapes(), edit rng, 0, 100)
    for order in axes.Order.all {
      plan = case.plan(case.shapes(), order: order)
      expect (case.expression, carry_out(plan, grids)) == (case.expression, evaluate(case, grids))
    }

    outcomes.increment(if case.only_rearranges() { "only lacks 1s" } else { "asked for" })
  }

  expect outcomes.size == 3 and outcomes.all((_, count) => count >= 50)
}

test "four short ellipses that line up get a plan, or the error for their first repeat" {
  set_time_limit(120s)

  each_four_ellipses((expression, shapes) => {
    longest = shapes.max_by(shape => shape.size) else panic("there are inputs")
    if not shapes.all(shape => longest.ends_with(shape)) { return }

    if shapes.find_where(shape => longest[..longest.size - shape.size].has(2)) is some(input) {
      other = shapes.find(longest) else panic("it's one of them")
      expect explained(expression, shapes).starts_with(
        "... is {shapes[input]} in input {input}, but {longest} in input {other}, so a repeat"
      )

      // A 2 in the output asks for a repeat.
      expect axes.plan("{expression} 2", shapes).output_shape == longest + [2]
    } else {
      expect axes.plan(expression, shapes).output_shape == longest
    }
  })
}
