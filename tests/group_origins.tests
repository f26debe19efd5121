// Checks that an error about a group shows all that its known sizes were worked out from.

import axes { Span }
import ./helpers/calls { refusal }

test "an error shows the input that a known size was worked out from, and no other" {
  expression = "z, a, (a b), (b c) -> z c"
  error = refusal(expression, [[7], [2], [12], [20]])
  expect error is :uneven_split(_)
  expect error.explain(expression)
    == "axis 0 of input 3 has size 20, which isn't a multiple of 6 (b, from axis 0 of input 2); "
      + "b is 6 because axis 0 of input 2 has size 12; a is 2 in axis 0 of input 1\n"
      + "  z, a, (a b), (b c) -> z c\n"
      + "     ^  ^^^^^  ^^^^^"
  expect axes.plan(expression, [[7], [3], [12], [20]]).output_shape == [7, 5]
}

test "it shows a given size that a known size was worked out from" {
  error = refusal("q (h d), k (g d) -> h g q k", [[5, 4_096], [7, 1_024]], [("h", 2)])
  expect error is :uneven_split(_)
  expect "{error}"
    == "axis 1 of input 1 has size 1024, which isn't a multiple of 2048 "
      + "(d, from axis 1 of input 0); d is 2048 because axis 1 of input 0 has size 4096; "
      + "h is 2 in the given sizes"
}

test "it shows each of several given sizes, and none that has no part in it" {
  error = refusal("(h w), (h k) -> h r", [[8], [15]], [("w", 2), ("r", 7), ("k", 3)])
  expect error is :group_mismatch(_)
  expect "{error}"
    == "axis 0 of input 1 has size 15, which isn't 4 (h, from axis 0 of input 0) * 3 "
      + "(k, from the given sizes); h is 4 because axis 0 of input 0 has size 8; "
      + "w is 2 in the given sizes"
}

test "two equal numbers are both shown" {
  error = refusal("(2 h 2), (h k) ->", [[12], [5]])
  expect "{error}".ends_with(
    "has size 12; 2 is in the expression at byte 5; 2 is in the expression at byte 1"
  )
  expect error.spans().map(span => (span.start, span.end)) == [(9, 14), (0, 7), (5, 6), (1, 2)]
}

test "a size that many others rest on is shown once" {
  // Each size rests on the two before it, so there are trillions of ways back to the first.
  groups = List.filled_by(70, at => "(a{at} a{at + 1} a{at + 2})")
  shapes = List.filled(71, List.filled(1, 1)) + [[2]]
  error = refusal("a0, a1, {groups.join(", ")}, (a70 a71) ->", [[1]] + shapes)
  expect error.spans().size == 73 and error.spans().has(Span { start: 0, end: 2 })
  expect "{error}".count("a0 is 1 in axis 0 of input 0") == 1
}

test "a group that's short of sizes only shows its own" {
  expression = "a, (a b), (b c d) ->"
  expect refusal(expression, [[2], [12], [18]]).explain(expression) == """
    axis 0 of input 2 has size 18, which isn't enough to find c and d
      a, (a b), (b c d) ->
         ^^^^^  ^^^^^^^
    """
}
