import ./tests/helpers/calls { byte_ranges, explained, figures, output, refusal }

fn steps_for(expression: Str, shapes: [List<Int>], given: [(Str, Int)] = []) -> List<Text> {
  plan(expression, shapes, given).steps.map(step => "{step.array} {step.action} {step.shape}")
}

test "the spec's example splits an axis and moves another" {
  found = plan("batch (h w) c -> batch c h w", [[8, 20, 3]], [("h", 4)])
  expect found.output_shape == [8, 3, 4, 5]
  expect found.sizes == Map.of_pairs([("batch", 8), ("h", 4), ("w", 5), ("c", 3)])
  expect found.steps == [
    Step { array: 0, action: :reshape, shape: [8, 4, 5, 3] },
    Step { array: 0, action: :transpose([0, 3, 1, 2]), shape: [8, 3, 4, 5] },
  ]
}

test "an image is cut into patches, if they divide it" {
  expression = "b c (h p1) (w p2) -> b (h w) (p1 p2 c)"
  given: List<(Str, Int)> = [("p1", 16), ("p2", 16)]
  expect steps_for(expression, [[32, 3, 224, 224]], given) == [
    "0 reshape [32, 3, 14, 16, 14, 16]",
    "0 transpose([0, 2, 4, 3, 5, 1]) [32, 14, 14, 16, 16, 3]",
    "0 reshape [32, 196, 768]",
  ]

  expect figures(plan(expression, [[32, 3, 224, 224]], given)) == (0, 4_816_896)

  error = refusal(expression, [[32, 3, 224, 225]], given)
  expect "{error}"
    == "axis 3 of input 0 has size 225, which isn't a multiple of 16 (p2, from the given sizes)"
  expect byte_ranges(error) == [(11, 17)]
}

test "a step that would change nothing is left out" {
  expect steps_for("->", [[]]) == []
  expect steps_for("(a b) -> (a b)", [[6]], [("a", 2)]) == []
  expect steps_for("(a b) c -> a (b c)", [[6, 5]], [("a", 2)]) == ["0 reshape [2, 15]"]
  expect steps_for("1 a -> a () r", [[1, 3]], [("r", 1)]) == ["0 reshape [3, 1, 1]"]
}

test "an ellipsis can be moved, flattened or summed" {
  expect steps_for("... c -> c ...", [[2, 3, 4]]) == ["0 transpose([2, 0, 1]) [4, 2, 3]"]
  expect steps_for("b ... -> b (...)", [[2, 3, 4]]) == ["0 reshape [2, 12]"]
  expect steps_for("b ... -> b", [[2, 3, 4]]) == ["0 sum([1, 2]) [2]"]
}

test "axes that the output lacks are summed" {
  expect steps_for("(h 2) (w 2) -> w h", [[4, 6]])
    == ["0 reshape [2, 2, 3, 2]", "0 sum([1, 3]) [2, 3]", "0 transpose([1, 0]) [3, 2]"]
}

test "axes that the inputs lack are repeated" {
  expect steps_for("h w -> h (w 2) c", [[4, 5]], [("c", 3)])
    == ["0 reshape [4, 5, 1, 1]", "0 repeat [4, 5, 2, 3]", "0 reshape [4, 10, 3]"]
}

test "a sum over an empty axis gives zeros, and a repeat along one gives nothing" {
  summed = plan("a 0 -> a", [[3, 0]])
  expect summed.output_shape == [3] and output(summed).elements == [0, 0, 0]
  repeated = plan("a -> a 0", [[3]])
  expect repeated.output_shape == [3, 0]
  expect figures(summed) == (0, 3) and figures(repeated) == (0, 3)
}

test "a sum over a shared axis is a matmul" {
  expect steps_for("i j, j k -> i k", [[2, 3], [3, 4]]) == ["0 matmul(1) [2, 4]"]
  expect steps_for("... q d, ... k d -> ... q k", [[8, 5, 16], [8, 7, 16]])
    == ["1 transpose([0, 2, 1]) [8, 16, 7]", "0 matmul(1) [8, 5, 7]"]
}

test "attention's heads are merged after their matmul" {
  expression = "b h i j, b h j d -> b i (h d)"
  shapes: List<List<Int>> = [[2, 3, 4, 5], [2, 3, 5, 6]]
  expect steps_for(expression, shapes) == [
    "0 matmul(1) [2, 3, 4, 6]",
    "0 transpose([0, 2, 1, 3]) [2, 4, 3, 6]",
    "0 reshape [2, 4, 18]",
  ]
  expect figures(plan(expression, shapes)) == (720, 180)
}

test "an axis that only one input has is summed before the inputs meet" {
  expect steps_for("i a, i b -> i", [[2, 3], [2, 4]])
    == ["0 sum([1]) [2]", "1 sum([1]) [2]", "0 multiply(1) [2]"]
}

test "an axis is kept until its last input" {
  expect steps_for("i, i, i ->", [[3], [3], [3]]) == [
    "0 multiply(1) [3]",
    "0 reshape [1, 3]",
    "2 reshape [3, 1]",
    "0 matmul(2) [1, 1]",
    "0 reshape []",
  ]
}

test "an outer product repeats both inputs" {
  expect steps_for("i, j -> i j", [[2], [3]]) == [
    "0 reshape [2, 1]",
    "0 repeat [2, 3]",
    "1 reshape [1, 3]",
    "1 repeat [2, 3]",
    "0 multiply(1) [2, 3]",
  ]
}

test "a conflict underlines both uses" {
  expect explained("row mid, mid col -> row col", [[2, 3], [4, 5]]) == """
    mid is 3 in axis 1 of input 0, but 4 in axis 0 of input 1
      row mid, mid col -> row col
          ^^^  ^^^
    """
}

test "a negative size underlines its axis" {
  expect explained("a b -> a", [[2, -1]]).ends_with("\n  a b -> a\n    ^")
}

// Each case has the expression as it's shown, and the marks below it.
test "the marks line up under any fault" {
  expect explained("a b", []).ends_with("\n  a b\n     ^")
  expect explained("幅\té\né -> 幅", []).ends_with("\n  幅 é é -> 幅\n     ^ ^")
  expect explained("a \u{1b} -> a", []).ends_with("\n  a \u{fffd} -> a\n    ^")
  expect explained("a, b c -> a", [[1], [2]]).ends_with("\n  a, b c -> a\n     ^^^")
  expect explained("..., ... ->", [[1], [2]]).ends_with("\n  ..., ... ->\n  ^^^  ^^^")
  expect explained("a -> a b", [[1]]).ends_with("\n  a -> a b\n         ^")
  expect explained("a -> a", [[1]], [("a", 2)]).ends_with("\n  a -> a\n  ^")
  expect explained("a -> a", []) == "expected 1 shape, but got 0\n  a -> a"
}

test "any text is planned or explained" (text: Text, shapes: List<List<Int>>) {
  expect not explained(text, shapes).is_empty()
}

test "any sizes are planned or explained" (a: Int, b: Int, c: Int, given: Int) {
  expression = each("(a b) ..., b -> (... a) r", "a (r b), c -> (c b a)", "a b, (b r) -> r 3 a")
  expect not explained(expression, [[a, b], [c]], [("r", given)]).is_empty()
}
