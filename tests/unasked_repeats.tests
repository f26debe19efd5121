// Checks calls with a shorter ellipsis, whose expressions ask for no sum or repeat.

import axes { EllipsisUse, Order, Span }
import ./calls { output, refusal }

fn ellipsis(input: Size, sizes: [Int], start: Size) -> EllipsisUse {
  EllipsisUse { input, sizes, span: Span { start, end: start + 3 } }
}

test "an input that has lost an axis isn't repeated along it" {
  expect refusal("..., ... -> ...", [[3, 3], [3]])
    == :unasked_repeat(ellipsis(1, [3], 5), ellipsis(0, [3, 3], 0))
}

test "nor along an empty axis" {
  error = refusal("..., ... -> ...", [[3], [0, 3]])
  expect error == :unasked_repeat(ellipsis(0, [3], 0), ellipsis(1, [0, 3], 5))
  expect error.spans() == [Span { start: 0, end: 3 }, Span { start: 5, end: 8 }]
}

test "the error shows both ellipses and how to ask for a repeat, in any order and under any limit" {
  expression = "... c, ... c -> ... c"
  error = refusal(expression, [[8, 3], [3]], [], each(none, some(5)), each(Order.all))
  expect error == :unasked_repeat(ellipsis(1, [], 7), ellipsis(0, [8], 0))
  expect error.spans() == [Span { start: 0, end: 3 }, Span { start: 7, end: 10 }]
  expect error.explain(expression)
    == "... is [] in input 1, but [8] in input 0, so a repeat of input 1 would be needed: "
      + "to ask for one, name the axes that it lacks, as in \"b ..., ... -> b ...\"\n"
      + "  ... c, ... c -> ... c\n"
      + "  ^^^    ^^^"
}

test "an input that only lacks axes of size 1 isn't blamed" {
  error = refusal("..., ..., ... -> ...", [[4, 3], [1, 4, 3], [3]])
  expect error == :unasked_repeat(ellipsis(2, [3], 10), ellipsis(1, [1, 4, 3], 5))
  expect error.spans() == [Span { start: 5, end: 8 }, Span { start: 10, end: 13 }]

  plan = axes.plan("..., ... -> ...", [[1, 3], [3]])
  expect plan.output_shape == [1, 3] and output(plan).elements == [1, 4, 9]
  expect plan.steps.all(step => step.action is not :repeat)
}

test "groups, 1s and the order of the axes don't ask for a repeat" {
  expression = each("a ..., ... a -> (... a)", "(a 1) ..., ... (a) -> 1 ... a ()")
  expect refusal(expression, [[2, 5], [2]]) is :unasked_repeat(_, _)
}

test "ellipses that disagree keep their error" {
  expect "{refusal("..., ... -> ...", [[2, 3], [4]])}"
    == "... is [2, 3] in input 0, but [4] in input 1"
  expect refusal("..., ..., ... -> ...", [[2, 3], [3], [4]]) is :ellipsis_conflict(_, _)
}

test "an expression that asks for a sum or a repeat keeps its plan" {
  for expression in ["... c, c -> ... c", "b ..., ... -> b ..."] {
    expect output(axes.plan(expression, [[2, 3], [3]])).elements == [1, 4, 9, 4, 10, 18]
  }

  expect output(axes.plan("... c, ... c -> ...", [[2, 3], [3]])).elements == [14, 32]

  outer = axes.plan("... i, ... j -> ... i j", [[2, 1], [2]])
  expect outer.output_shape == [2, 1, 2] and output(outer).elements == [1, 2, 2, 4]
}
