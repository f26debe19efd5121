// Checks calls in which one input's ellipsis covers fewer axes than another's.

import axes { Order, OverLimit }
import ./calls { explained, figures, output }

const matrix_product = "... i j, ... j k -> ... i k"

fn message(expression: Str, shapes: [List<Int>]) -> Text {
  explained(expression, shapes).cut('\n').0
}

test "one matrix of weights serves a whole batch, and isn't copied" {
  plan = axes.plan(matrix_product, [[32, 197, 768], [768, 3_072]])
  expect plan.output_shape == [32, 197, 3_072] and figures(plan) == (14_873_001_984, 19_365_888)
  expect plan.steps == axes.plan("b i j, j k -> b i k", plan.input_shapes).steps
  expect plan.steps.map(step => "{step.action} {step.shape}")
    == ["reshape [6304, 768]", "matmul(1) [6304, 3072]", "reshape [32, 197, 3072]"]
}

test "the longest ellipsis may be in either input" {
  left = axes.plan(matrix_product, [[2, 1, 2], [2, 2]])
  expect left.output_shape == [2, 1, 2] and output(left).elements == [7, 10, 15, 22]

  right = axes.plan(matrix_product, [[2, 2], [2, 2, 1]])
  expect right.output_shape == [2, 2, 1] and output(right).elements == [5, 11, 11, 25]
}

test "an input may lack an empty axis" {
  plan = axes.plan(matrix_product, [[0, 3, 4], [4, 6]])
  expect plan.output_shape == [0, 3, 6] and figures(plan) == (0, 24)
}

test "the output's ellipsis stands for the longest" {
  plan = axes.plan("... j, ... j -> (...)", [[2, 3, 2], [3, 2]])
  expect plan.output_shape == [6] and output(plan).elements == [5, 25, 61, 23, 67, 127]
}

test "if the output has no ellipsis, all of the longest is summed" {
  plan = axes.plan("... j, ... j -> j", [[3, 2], [2, 3, 2]])
  expect output(plan).elements == [124, 184] and figures(plan) == (6, 12)
}

test "an input is repeated along a leading axis that it lacks, as along a named one" {
  plan = axes.plan("..., ... -> ... 2", [[2, 3], [3]])
  expect plan.steps == axes.plan("a b, b -> a b 2", plan.input_shapes).steps
  expect output(plan).elements == [1, 1, 4, 4, 9, 9, 4, 4, 10, 10, 18, 18]
}

test "the cheapest order combines the inputs that have no batch first" {
  (order, cost) = each((Order.left_to_right, 12_800), (Order.cheapest, 6_464))
  expression = "... i j, ... j k, ... k l -> ... i l"
  shapes: List<List<Int>> = [[100, 4, 4], [4, 4], [4, 4]]
  plan = axes.plan(expression, shapes, order: order)
  expect plan.cost == cost and plan.peak == 1_600
  expect axes.plan(expression, shapes, limit: 1_599, order: order) fails :over_limit(OverLimit {
    limit: 1_599,
    needed: 1_600,
    may_need_less: false,
  })
}

test "ellipses never line up from the left" {
  expect message(matrix_product, [[8, 5, 3, 4], [8, 4, 6]])
    == "... is [8, 5] in input 0, but [8] in input 1"
}

test "a size of 1 isn't stretched" {
  expect message(matrix_product, [[8, 3, 4], [1, 4, 6]])
    == "... is [8] in input 0, but [1] in input 1"
  expect message(matrix_product, [[1, 3, 4], [8, 5, 4, 6]])
    == "... is [1] in input 0, but [8, 5] in input 1"
}

test "an error starts from the leftmost input that its second disagrees with" {
  expression = "... j, ... j, ... j -> ..."
  expect explained(expression, [[5, 2], [8, 5, 2], [7, 5, 2]]) == """
    ... is [8, 5] in input 1, but [7, 5] in input 2
      ... j, ... j, ... j -> ...
             ^^^    ^^^
    """

  expect explained(expression, [[5, 2], [8, 5, 2], [4, 2]]) == """
    ... is [5] in input 0, but [4] in input 2
      ... j, ... j, ... j -> ...
      ^^^           ^^^
    """
}

test "an error's second input is the leftmost that disagrees with any earlier one" {
  expect message("..., ..., ..., ... ->", [[5], [8, 5], [7, 5], [4]])
    == "... is [8, 5] in input 1, but [7, 5] in input 2"
}

fn disagree(a: [Int], b: [Int]) -> Bool {
  any back in 1..=min(a.size, b.size) { a[a.size - back] != b[b.size - back] }
}

// Compares every pair of inputs, where each is nothing but an ellipsis.
fn first_disagreement(shapes: [List<Int>]) -> (Int, Int)? {
  for second in 0..shapes.size {
    for first in 0..second {
      if disagree(shapes[first], shapes[second]) { return (first, second) }
    }
  }

  none
}

fn expect_lined_up(shapes: [List<Int>]) {
  expression = "{shapes.map(_ => "...").join(", ")} -> ..."
  if first_disagreement(shapes) is some((first, second)) {
    expect message(expression, shapes)
      == "... is {shapes[first]} in input {first}, but {shapes[second]} in input {second}"
    return
  }

  longest = shapes.max_by(shape => shape.size) else panic("there are inputs")
  if shapes.find_where(shape => longest[..longest.size - shape.size].has(2)) is some(input) {
    other = shapes.find(longest) else panic("it's one of them")
    expect message(expression, shapes).starts_with(
      "... is {shapes[input]} in input {input}, but {longest} in input {other}, so a repeat"
    )

    // A 2 in the output asks for a repeat.
    expect axes.plan("{expression} 2", shapes).output_shape == longest + [2]
  } else {
    expect axes.plan(expression, shapes).output_shape == longest
  }
}

test "four short ellipses get a plan, or the error for their first disagreement or repeat" {
  set_time_limit(120s)

  // These are all the shapes with up to three axes of size 1 or 2.
  var shapes = List<List<Int>>()
  for rank in 0..=3 {
    for bits in 0..(1 << rank) {
      shapes.push(List.filled_by(rank, axis => 1 + (bits >> axis) % 2))
    }
  }

  pairs = shapes.flat_map(a => shapes.map(b => (a, b)))
  for (a, b) in pairs {
    for (c, d) in pairs { expect_lined_up([a, b, c, d]) }
  }
}
