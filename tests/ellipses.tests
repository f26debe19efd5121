// Checks calls in which one input's ellipsis covers fewer axes than another's. Those that are about
// a repeat are in unasked_repeats.tests.

import axes { Order, OverLimit }
import random
import /demo/grid { Grid, carry_out }
import ./helpers/calls { explained, figures, output, random_grids }
import ./helpers/cases { Case, Pattern, each_four_ellipses, product, random_case }

const matrix_product = "... i j, ... j k -> ... i k"

fn message(expression: Str, shapes: [List<Int>]) -> Text {
  explained(expression, shapes).cut('\n').0
}

test "one matrix of weights serves a whole batch, and isn't copied" {
  plan = axes.plan(matrix_product, [[32, 197, 768], [768, 3_072]])
  expect plan.output_shape == [32, 197, 3_072] and figures(plan) == (14_873_001_984, 19_365_888)
  expect plan.steps == axes.plan("b i j, j k -> b i k", plan.input_shapes).steps
  expect plan.steps.map(step => "{step.action} {step.shape}")
    == ["reshape [6304, 768]", "matmul(1) [6304, 3072]", "reshape [32, 197, 3072]"]
}

test "the longest ellipsis may be in either input" {
  left = axes.plan(matrix_product, [[2, 1, 2], [2, 2]])
  expect left.output_shape == [2, 1, 2] and output(left).elements == [7, 10, 15, 22]

  right = axes.plan(matrix_product, [[2, 2], [2, 2, 1]])
  expect right.output_shape == [2, 2, 1] and output(right).elements == [5, 11, 11, 25]
}

test "an input may lack an empty axis" {
  plan = axes.plan(matrix_product, [[0, 3, 4], [4, 6]])
  expect plan.output_shape == [0, 3, 6] and figures(plan) == (0, 24)
}

test "the output's ellipsis stands for the longest" {
  plan = axes.plan("... j, ... j -> (...)", [[2, 3, 2], [3, 2]])
  expect plan.output_shape == [6] and output(plan).elements == [5, 25, 61, 23, 67, 127]
}

test "if the output has no ellipsis, all of the longest is summed" {
  plan = axes.plan("... j, ... j -> j", [[3, 2], [2, 3, 2]])
  expect output(plan).elements == [124, 184] and figures(plan) == (6, 12)
}

test "the cheapest order combines the inputs that have no batch first" {
  (order, cost) = each((Order.left_to_right, 12_800), (Order.cheapest, 6_464))
  expression = "... i j, ... j k, ... k l -> ... i l"
  shapes: List<List<Int>> = [[100, 4, 4], [4, 4], [4, 4]]
  plan = axes.plan(expression, shapes, order: order)
  expect plan.cost == cost and plan.peak == 1_600
  expect axes.plan(expression, shapes, limit: 1_599, order: order) fails :over_limit(OverLimit {
    limit: 1_599,
    needed: 1_600,
    may_need_less: false,
  })
}

test "ellipses never line up from the left" {
  expect message(matrix_product, [[8, 5, 3, 4], [8, 4, 6]])
    == "... is [8, 5] in input 0, but [8] in input 1"
}

test "a size of 1 isn't stretched" {
  expect message(matrix_product, [[8, 3, 4], [1, 4, 6]])
    == "... is [8] in input 0, but [1] in input 1"
  expect message(matrix_product, [[1, 3, 4], [8, 5, 4, 6]])
    == "... is [1] in input 0, but [8, 5] in input 1"
}

test "an error starts from the leftmost input that its second disagrees with" {
  expression = "... j, ... j, ... j -> ..."
  expect explained(expression, [[5, 2], [8, 5, 2], [7, 5, 2]]) == """
    ... is [8, 5] in input 1, but [7, 5] in input 2
      ... j, ... j, ... j -> ...
             ^^^    ^^^
    """

  expect explained(expression, [[5, 2], [8, 5, 2], [4, 2]]) == """
    ... is [5] in input 0, but [4] in input 2
      ... j, ... j, ... j -> ...
      ^^^           ^^^
    """
}

test "an error's second input is the leftmost that disagrees with any earlier one" {
  expect message("..., ..., ..., ... ->", [[5], [8, 5], [7, 5], [4]])
    == "... is [8, 5] in input 1, but [7, 5] in input 2"
}

fn disagree(a: [Int], b: [Int]) -> Bool {
  any back in 1..=min(a.size, b.size) { a[a.size - back] != b[b.size - back] }
}

// Compares every pair of inputs, where each is nothing but an ellipsis.
fn first_disagreement(shapes: [List<Int>]) -> (Int, Int)? {
  for second in 0..shapes.size {
    for first in 0..second {
      if disagree(shapes[first], shapes[second]) { return (first, second) }
    }
  }

  none
}

test "four short ellipses that don't line up get the error for their first disagreement" {
  set_time_limit(120s)

  each_four_ellipses((expression, shapes) => {
    (first, second) = first_disagreement(shapes) else return
    expect message(expression, shapes)
      == "... is {shapes[first]} in input {first}, but {shapes[second]} in input {second}"
  })
}

// Copies an input along the axes that its ellipsis lacks.
fn widened(case: Case, pattern: Pattern, grid: Grid) -> Grid {
  at = pattern.items.find_where(item => item.is_ellipsis()) else return grid
  missing = case.covered[..pattern.missing].map(axis => case.sizes[axis])
  (before, after) = (grid.shape[..at], grid.shape[at..])
  var elements = List<Int>()
  for block in 0..product(before) {
    elements += grid.elements[block * product(after)..][..product(after)].repeat(product(missing))
  }

  Grid { shape: before + missing + after, elements }
}

test "a shorter ellipsis gives what copying its input along the missing axes would" {
  set_time_limit(120s)

  var rng = random.new(0), compared = 0
  for seed in 0..6_000 {
    case = random_case(u32(seed)).with_every_size()
    if case.inputs.all(input => input.missing == 0) { continue }

    grids = random_grids(case.shapes(), edit rng, 0, 100)
    copies = List.filled_by(grids.size, input => widened(case, case.inputs[input], grids[input]))
    expected = carry_out(case.plan(copies.map(grid => grid.shape)), copies)
    for order in axes.Order.all {
      plan = case.plan(case.shapes(), order: order)
      expect (case.expression, carry_out(plan, grids)) == (case.expression, expected)
    }

    if expected.elements.any(element => element != 0) { compared += 1 }
  }

  expect compared > 300
}
