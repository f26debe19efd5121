// Checks the cost and the peak of some known plans, in each order and under limits.

import axes { OverLimit, Plan }
import ./helpers/calls { figures, output }

fn both_orders(expression: Str, shapes: [List<Int>], given: [(Str, Int)] = []) -> (Plan, Plan) {
  (axes.plan(expression, shapes, given), axes.plan(expression, shapes, given, order: :cheapest))
}

test "a multiply costs its elements, and a matmul those times the size that it sums over" {
  expect figures(axes.plan("i, j -> i j", [[2], [3]])) == (6, 6)
  expect figures(axes.plan("b i j, b j k -> b i k", [[7, 2, 3], [7, 3, 5]])) == (210, 105)
  expect figures(axes.plan("i j, j k -> i k", [[2, 0], [0, 3]])) == (0, 6)
}

test "other steps cost nothing, and the peak may be an input or a result" {
  expect figures(axes.plan("->", [[]])) == (0, 1)
  expect figures(axes.plan("h w c -> w h", [[2, 3, 4]])) == (0, 24)
  expect figures(axes.plan("h w -> h w c", [[2, 3]], [("c", 4)])) == (0, 24)
  expect figures(axes.plan("a z -> z a", [[5, 0]])) == (0, 0)
}

test "a cost is exact when it's too large for an Int" {
  side = 2_097_152
  expect "{axes.plan("i j, j k -> i k", [[side, side], [side, side]]).cost}"
    == "9223372036854775808"
}

// The cheapest order of these inputs isn't the one with the least peak, and neither is left to
// right.
const triangle = "e a, b c e, a c d -> b d e"
const triangle_shapes: List<List<Int>> = [[10, 3], [2, 10, 10], [3, 10, 5]]

test "a peak may equal the limit, and a limit alone never changes the order" {
  expect figures(axes.plan(triangle, triangle_shapes, limit: 600)) == (3_600, 600)
  expect axes.plan(triangle, triangle_shapes, limit: 599) fails :over_limit(OverLimit {
    limit: 599,
    needed: 600,
    may_need_less: false,
  })
}

test "zero and negative limits have no special meaning" {
  expect axes.plan("h w -> h w c", [[2, 3]], [("c", 4)], limit: 0) fails :over_limit(OverLimit {
    limit: 0,
    needed: 24,
    may_need_less: false,
  })

  expect axes.plan("a -> a", [[0]], limit: 0).peak == 0
  expect axes.plan("a -> a", [[0]], limit: -1) fails :over_limit(OverLimit {
    limit: -1,
    needed: 0,
    may_need_less: false,
  })
}

test "a limit's error gives both figures, and underlines nothing" {
  error = axes.Error.over_limit(OverLimit { limit: 5, needed: 6 })
  expect error.spans() == []
  expect error.explain("a -> a")
    == "the limit on an array's elements is 5, but a plan needs 6\n  a -> a"
}

test "every other error comes before the limit's" {
  huge = 1 << 32
  expect axes.plan("h w -> h w c", [[2, 3]], limit: 0) fails :missing_size("c", _)
  expect axes.plan("i, j, i, j ->", [[huge], [huge], [huge], [huge]], limit: 5) fails :too_large(_)
}

test "two matrices and a vector are taken from the vector's end" {
  (plain, cheapest) = both_orders("i j, j k, k -> i", [[2_000, 2_000], [2_000, 2_000], [2_000]])
  expect figures(plain) == (8_004_000_000, 4_000_000)
  expect figures(cheapest) == (8_000_000, 4_000_000)
}

test "both orders give the same elements" {
  (plain, cheapest) = both_orders("i j, j k, k -> i", [[2, 3], [3, 2], [2]])
  expect plain.cost == 16 and cheapest.cost == 12
  expect output(plain).elements == [78, 177] and output(cheapest).elements == [78, 177]
}

test "a bilinear layer needs no outer product" {
  (plain, cheapest) =
    both_orders("b i, b j, o i j -> b o", [[1_024, 512], [1_024, 512], [10, 512, 512]])
  expect figures(plain) == (2_952_790_016, 268_435_456)
  expect figures(cheapest) == (2_689_597_440, 5_242_880)
}

test "the cheapest order may combine two products" {
  (plain, cheapest) = both_orders("a b, c d, b c, d e -> a e", [[2, 3], [1, 3], [3, 1], [3, 2]])
  expect figures(plain) == (48, 18) and figures(cheapest) == (16, 6)
  expect cheapest.steps.map(step => "{step.array} {step.action}")
    == ["0 matmul(2)", "1 matmul(3)", "0 matmul(1)"]
  expect output(plain).elements == [308, 392, 704, 896] and output(cheapest) == output(plain)
}

test "the cheapest order may combine two arrays that share no axis" {
  (plain, cheapest) = both_orders("i j k, i, j -> k", [[2, 2, 10], [2], [2]])
  expect plain.cost == 60 and cheapest.cost == 44
}

test "left to right wins a tie" {
  (plain, cheapest) = both_orders("i j, j k, k l -> i l", [[3, 3], [3, 3], [3, 3]])
  expect figures(cheapest) == (54, 9) and cheapest.steps == plain.steps
}

test "groups, numbers, ellipses and repeats work in any order" {
  (plain, cheapest) =
    both_orders("... (i 2) j, j k, ... k -> ... (i r)", [[2, 4, 3], [3, 2], [2, 2]], [("r", 2)])
  expect figures(plain) == (32, 24) and figures(cheapest) == (24, 24)
  for plan in [plain, cheapest] {
    expect plan.output_shape == [2, 4]
    expect output(plan).elements == [255, 255, 651, 651, 2_381, 2_381, 3_281, 3_281]
  }
}

fn cheapest_triangle(limit: Int?) -> Plan {
  axes.plan(triangle, triangle_shapes, limit: limit, order: :cheapest)
}

test "a limit can rule out the cheapest order, and leave a dearer one" {
  expect figures(cheapest_triangle(none)) == (2_500, 500)
  expect figures(cheapest_triangle(500)) == (2_500, 500)
  expect figures(cheapest_triangle(499)) == (3_300, 300)
  expect figures(cheapest_triangle(300)) == (3_300, 300)
  expect cheapest_triangle(299) fails :over_limit(OverLimit {
    limit: 299,
    needed: 300,
    may_need_less: false,
  })

  _ = cheapest_triangle(299) catch error {
    expect "{error}" == "the limit on an array's elements is 299, but a plan needs 300"
  }
}

test "another order may fit when left to right is too large" {
  huge = 1 << 32
  shapes: List<List<Int>> = [[huge], [huge], [huge], [huge]]
  expect figures(axes.plan("i, j, i, j ->", shapes, order: :cheapest)) == (8_589_934_593, huge)
  expect axes.plan("i, j, i, j ->", shapes, limit: 5, order: :cheapest) fails :over_limit(
    OverLimit { limit: 5, needed: 4_294_967_296, may_need_less: false }
  )
  expect axes.plan("i, j, i, j -> i j", shapes, limit: 5, order: :cheapest) fails :too_large(_)
}

test "an order isn't allowed if a matmul of empty arrays would have too many rows" {
  huge = 1 << 32
  shapes: List<List<Int>> = [[0, huge, huge, 2], [0, 2], [0, huge]]
  expect axes.plan("z a b k, z k, z a -> z b", shapes) fails :too_large([
    4_294_967_296, 4_294_967_296,
  ])
  expect figures(axes.plan("z a b k, z k, z a -> z b", shapes, order: :cheapest)) == (0, 0)
}

test "an empty batch of huge matrices gets a plan in either order" {
  (huge, order) = (1 << 32, each(axes.Order.all))
  plan = axes.plan("z i j, z j -> z i", [[0, huge, huge], [0, huge]], order: order)
  expect plan.output_shape == [0, huge] and figures(plan) == (0, 0)

  shapes: List<List<Int>> = [[0, huge, huge, 2], [0, 2], [0, huge, 2]]
  expect figures(axes.plan("z a b k, z k, z a k -> z b", shapes, order: order)) == (0, 0)
}

test "in any other batch, a huge matrix is blamed" {
  huge = 1 << 32
  shapes: List<List<Int>> = [[3, huge, 2], [3, 2, huge], [huge], [huge]]
  expect axes.plan("b i j, b j k, i, k -> b", shapes) fails :too_large([
    4_294_967_296, 4_294_967_296,
  ])
}

test "every order of ten inputs is tried" {
  // Seven scalars cost 6 to multiply together, and 30 to multiply into the smallest array.
  expression = "{",".repeat(7)}{triangle}"
  shapes = List.filled(7, List<Int>()) + triangle_shapes
  expect figures(axes.plan(expression, shapes, order: :cheapest)) == (2_536, 500)
  expect figures(axes.plan(expression, shapes, limit: 499, order: :cheapest)) == (3_336, 300)
}
