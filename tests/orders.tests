// Checks the cost and the peak of some known plans, in each order and under limits.

import axes { OverLimit, Plan }

fn figures(plan: Plan) -> (i128, Int) { (plan.cost, plan.peak) }

test "a multiply costs its elements, and a matmul those times the size that it sums over" {
  expect figures(axes.plan("i, j -> i j", [[2], [3]])) == (6, 6)
  expect figures(axes.plan("b i j, b j k -> b i k", [[7, 2, 3], [7, 3, 5]])) == (210, 105)
  expect figures(axes.plan("i j, j k -> i k", [[2, 0], [0, 3]])) == (0, 6)
}

test "other steps cost nothing, and the peak may be an input or a result" {
  expect figures(axes.plan("->", [[]])) == (0, 1)
  expect figures(axes.plan("h w c -> w h", [[2, 3, 4]])) == (0, 24)
  expect figures(axes.plan("h w -> h w c", [[2, 3]], [("c", 4)])) == (0, 24)
  expect figures(axes.plan("a z -> z a", [[5, 0]])) == (0, 0)
}

test "a cost is exact when it's too large for an Int" {
  side = 2_097_152
  expect "{axes.plan("i j, j k -> i k", [[side, side], [side, side]]).cost}"
    == "9223372036854775808"
}

// The cheapest order of these inputs isn't the one with the least peak, and neither is left to
// right.
const triangle = "e a, b c e, a c d -> b d e"
const triangle_shapes: List<List<Int>> = [[10, 3], [2, 10, 10], [3, 10, 5]]

test "a peak may equal the limit, and a limit alone never changes the order" {
  expect figures(axes.plan(triangle, triangle_shapes, limit: 600)) == (3_600, 600)
  expect axes.plan(triangle, triangle_shapes, limit: 599) fails :over_limit(OverLimit {
    limit: 599,
    needed: 600,
  })
}

test "zero and negative limits have no special meaning" {
  expect axes.plan("h w -> h w c", [[2, 3]], [("c", 4)], limit: 0) fails :over_limit(OverLimit {
    limit: 0,
    needed: 24,
  })

  expect axes.plan("a -> a", [[0]], limit: 0).peak == 0
  expect axes.plan("a -> a", [[0]], limit: -1) fails :over_limit(OverLimit { limit: -1, needed: 0 })
}

test "every other error comes before the limit's" {
  huge = 1 << 32
  expect axes.plan("h w -> h w c", [[2, 3]], limit: 0) fails :missing_size("c", _)
  expect axes.plan("i, j, i, j ->", [[huge], [huge], [huge], [huge]], limit: 5) fails :too_large(_)
}
