// Plans expressions with sizes near the limit of an Int, where a count could wrap around or a step
// could fail its check.

import axes
import random
import /demo/grid { Grid, carry_out }
import ./helpers/calls { figures, refusal }
import ./helpers/cases { Case, Pattern, exact_product, names, random_case }

test "no array may have more elements than an Int can count" {
  huge = 1 << 32
  expect axes.plan("a -> a", [[Int.max_value()]]).output_shape == [Int.max_value()]
  expect axes.plan("a b -> b a", [[huge, huge]]) fails :too_large(_)
  expect axes.plan("a -> a 4294967296", [[huge]]) fails :too_large(_)
  expect axes.plan("a, b, a, b ->", [[huge], [huge], [huge], [huge]]) fails :too_large(_)
  expect axes.plan("a b z -> z b a", [[huge, huge, 0]]).output_shape == [0, huge, huge]
  expect axes.plan("a b z -> (a b) z", [[huge, huge, 0]]) fails :too_large(_)
}

test "an outer product may nearly fill an Int" {
  (expression, most) = ("a, b -> a b", 9_223_372_032_559_808_512)
  expect figures(axes.plan(expression, [[4_294_967_296], [2_147_483_647]])) == (most, most)

  shapes: List<List<Int>> = [[4_294_967_296], [2_147_483_648]]
  message = "the sizes [4294967296, 2147483648] make more elements than an Int can count"
  expect "{refusal(expression, shapes)}" == message
  expect "{refusal(expression, shapes, limit: 5, order: :cheapest)}" == message
}

const extremes: List<Int> = [0, 1, 1, 2, 3, 1 << 16, 1 << 31, 1 << 32, 1 << 62, Int.max_value()]

fn exact_shape(case: Case, pattern: Pattern) -> List<Int>? {
  var shape = List<Int>()
  for group in case.groups(pattern) {
    shape.push(try exact_product(group.map(axis => case.sizes[axis])))
  }

  shape
}

test "huge sizes get an exact plan, or are refused for a count that really is too large" {
  var rng = random.new(0), planned = 0, refused = 0, carried_out = 0
  for seed in 0..5_000 {
    var case = random_case(u32(seed)).with_every_size()
    for axis in case.used().filter(each => not case.is_number(each)) {
      case.sizes[axis] = extremes[rng.below(extremes.size)]
    }

    // No caller could pass a shape whose sizes don't fit.
    shapes = case.inputs.filter_map(pattern => exact_shape(case, pattern))
    if shapes.size < case.inputs.size { continue }

    all_sizes = case.used().map(axis => case.sizes[axis])
    has_room = exact_product(all_sizes.filter(size => size > 0)) is not none
    plan = case.plan(shapes) catch error {
      expect not has_room and error is :too_large(sizes) and exact_product(sizes) is none
      expect error.spans().is_empty()
      refused += 1
      continue
    }

    expect plan.sizes == Map.of(case.given, axis => (names[axis], case.sizes[axis]))
    expect plan.output_shape == exact_shape(case, case.output)
    expect (shapes + plan.steps.map(step => step.shape)).all(
      shape => exact_product(shape) is not none
    )
    if not has_room { planned += 1 }

    // Empty arrays take no memory, so a plan that has no others can be carried out.
    if (shapes + plan.steps.map(step => step.shape)).all(shape => shape.has(0)) {
      output = carry_out(plan, shapes.map(shape => Grid { shape, elements: [] }))
      expect output == Grid { shape: plan.output_shape, elements: [] }
      if not has_room { carried_out += 1 }
    }
  }

  // Some plans only fit because of a 0, or because an axis is summed early.
  expect planned > 300 and refused > 300 and carried_out > 20
}
