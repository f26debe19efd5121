import ./syntax

fn steps_for(expression: Str, input_shapes: [List<Int>], merges: [Merge]) -> List<Text> {
  laid_out = layout.lay_out(syntax.parse(expression), input_shapes, [])
  (chosen, _) = choose_steps(laid_out, solver.solve(laid_out.equations), merges)
  chosen.map(step => "{step.array} {step.action} {step.shape}")
}

test "two products can be combined" {
  merges = [Merge { into: 0, from: 2 }, Merge { into: 1, from: 3 }, Merge { into: 0, from: 1 }]
  expect steps_for("a b, c d, b c, d e -> a e", [[2, 3], [1, 3], [3, 1], [3, 2]], merges)
    == ["0 matmul(2) [2, 1]", "1 matmul(3) [1, 2]", "0 matmul(1) [2, 2]"]
}

test "in any order, an axis is summed once no other remaining array has it" {
  merges = [Merge { into: 1, from: 2 }, Merge { into: 0, from: 1 }]
  expect steps_for("i, i, i a ->", [[3], [3], [3, 2]], merges) == [
    "2 sum([1]) [3]",
    "1 multiply(2) [3]",
    "0 reshape [1, 3]",
    "1 reshape [3, 1]",
    "0 matmul(1) [1, 1]",
    "0 reshape []",
  ]
}
