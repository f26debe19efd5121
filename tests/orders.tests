// Checks the cost and the peak of some known plans, in each order and under limits.

import axes { Plan }

fn figures(plan: Plan) -> (i128, Int) { (plan.cost, plan.peak) }

test "a multiply costs its elements, and a matmul those times the size that it sums over" {
  expect figures(axes.plan("i, j -> i j", [[2], [3]])) == (6, 6)
  expect figures(axes.plan("b i j, b j k -> b i k", [[7, 2, 3], [7, 3, 5]])) == (210, 105)
  expect figures(axes.plan("i j, j k -> i k", [[2, 0], [0, 3]])) == (0, 6)
}

test "other steps cost nothing, and the peak may be an input or a result" {
  expect figures(axes.plan("->", [[]])) == (0, 1)
  expect figures(axes.plan("h w c -> w h", [[2, 3, 4]])) == (0, 24)
  expect figures(axes.plan("h w -> h w c", [[2, 3]], [("c", 4)])) == (0, 24)
  expect figures(axes.plan("a z -> z a", [[5, 0]])) == (0, 0)
}

test "a cost is exact when it's too large for an Int" {
  side = 2_097_152
  expect "{axes.plan("i j, j k -> i k", [[side, side], [side, side]]).cost}"
    == "9223372036854775808"
}
