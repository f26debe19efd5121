import ./syntax

fn laid_out(text: Str, shapes: [List<Int>], given: [(Str, Int)] = []) -> Layout {
  lay_out(syntax.parse(text), shapes, given)
}

fn refusal(text: Str, shapes: [List<Int>], given: [(Str, Int)] = []) -> Text {
  _ = laid_out(text, shapes, given) catch e { return "{e}" }
  "accepted"
}

test "an ellipsis covers the axes that the other items leave" {
  layout = laid_out("a ... (b 1) -> (... a) b ()", [[2, 3, 4, 5]])
  expect "{layout.inputs}" == "[[[a], [...[-2]], [...[-1]], [b]]]"
  expect "{layout.output}" == "[[...[-2], ...[-1], a], [b], []]"
}

test "an ellipsis may cover no axes" {
  layout = laid_out("a ... -> a (...)", [[2]])
  expect "{layout.inputs} {layout.output}" == "[[[a]]] [[a], []]"
}

test "a shorter ellipsis covers the last axes of the longest" {
  layout = laid_out("... a, ... -> (...)", [[3, 4], [2, 3]])
  expect "{layout.inputs}" == "[[[...[-1]], [a]], [[...[-2]], [...[-1]]]]"
  expect "{layout.output}" == "[[...[-2], ...[-1]]]"
}

test "given sizes, numbers and shapes all become equations" {
  layout = laid_out("(h 2) w -> h w r", [[6, 5]], [("r", 4)])
  expect layout.equations.map(known => "{known.axes} {known.size} {known.source}") == [
    "[r] 4 the given sizes",
    "[2] 2 the expression",
    "[h, 2] 6 axis 0 of input 0",
    "[w] 5 axis 1 of input 0",
  ]
}

expect refusal("a -> a", []) == "expected 1 shape, but got 0"
expect refusal("a, b -> a", [[1], [2], [3]]) == "expected 2 shapes, but got 3"

expect refusal("a -> a", [[2, 3]])
  == "input 0 has the shape [2, 3], which is the wrong number of axes"

expect refusal("a b -> a", [[2]]) == "input 0 has the shape [2], which is the wrong number of axes"

expect refusal(", a ... b -> a", [[], [2]])
  == "input 1 has the shape [2], which is the wrong number of axes"

expect refusal("a b -> a", [[2, -1]])
  == "a size can't be negative, but there's -1 in axis 1 of input 0"

expect refusal("-> a", [[]], [("a", -3)])
  == "a size can't be negative, but there's -3 in the given sizes"

expect refusal("a -> a", [[2]], [("b", 2)])
  == "a size was given for b, which isn't in the expression"

expect refusal("a -> a b", [[2]]) == "b isn't in any input, so its size has to be given"

expect refusal("... a, a, a ... -> a", [[4, 2], [2], [2, 1]])
  == "... is [4] in input 0, but [1] in input 2"

expect refusal("..., ... ->", [[], [2]]) == "accepted"
