// Checks that an error about a group shows all that its known sizes were worked out from.

import axes { Error }

fn refusal(expression: Str, shapes: [List<Int>], given: [(Str, Int)] = []) -> Error {
  _ = axes.plan(expression, shapes, given) catch error { return error }
  panic("{expression} was accepted for {shapes}")
}

test "an error shows the input that a known size was worked out from, and no other" {
  expression = "z, a, (a b), (b c) -> z c"
  error = refusal(expression, [[7], [2], [12], [20]])
  expect error is :uneven_split(_)
  expect error.explain(expression)
    == "axis 0 of input 3 has size 20, which isn't a multiple of 6 (b, from axis 0 of input 2); "
      + "b is 6 because axis 0 of input 2 has size 12; a is 2 in axis 0 of input 1\n"
      + "  z, a, (a b), (b c) -> z c\n"
      + "     ^  ^^^^^  ^^^^^"
  expect axes.plan(expression, [[7], [3], [12], [20]]).output_shape == [7, 5]
}

test "it shows a given size that a known size was worked out from" {
  error = refusal("q (h d), k (g d) -> h g q k", [[5, 4_096], [7, 1_024]], [("h", 2)])
  expect error is :uneven_split(_)
  expect "{error}"
    == "axis 1 of input 1 has size 1024, which isn't a multiple of 2048 (d, from axis 1 of input 0); "
      + "d is 2048 because axis 1 of input 0 has size 4096; h is 2 in the given sizes"
}
