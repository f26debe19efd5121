import ./errors { InputAxis, Span }
import ./layout
import ./syntax

fn solution(text: Str, shapes: [List<Int>], given: [(Str, Int)] = []) -> List<Text> {
  laid_out = layout.lay_out(syntax.parse(text), shapes, given)
  solve(laid_out.equations).map((axis, found) => "{axis}={found.size}")
}

// Returns the sizes in alphabetical order, or the error.
fn solved(text: Str, shapes: [List<Int>], given: [(Str, Int)] = []) -> Text {
  sizes = solution(text, shapes, given) catch e { return "{e}" }
  sizes.sorted().join(" ")
}

expect solved("batch (h w) c -> batch c h w", [[8, 12, 3]], [("h", 4)]) == "batch=8 c=3 h=4 w=3"
expect solved("(h 2) ->", [[6]]) == "2=2 h=3"
expect solved("(c d), (b c), (a b), a ->", [[35], [15], [6], [2]]) == "a=2 b=3 c=5 d=7"
expect solved("(a b) b2, b ->", [[0, 1], [3]]) == "a=0 b2=1 b=3"
expect solved("(a b), (b c) ->", [[0], [6]], [("a", 0), ("c", 2)]) == "a=0 b=3 c=2"
expect solved("a -> a", [[2]], [("a", 2), ("a", 2)]) == "a=2"

expect solved("i j, j k -> i k", [[2, 3], [4, 5]])
  == "j is 3 in axis 1 of input 0, but 4 in axis 0 of input 1"

expect solved("a, a -> a", [[1], [4]]) == "a is 1 in axis 0 of input 0, but 4 in axis 0 of input 1"

expect solved("a -> a", [[2]], [("a", 3)])
  == "a is 3 in the given sizes, but 2 in axis 0 of input 0"

expect solved("a -> a", [[2]], [("a", 2), ("a", 3)])
  == "a is 2 in the given sizes, but 3 in the given sizes"

expect solved("(a b), a, a ->", [[9], [2], [3]])
  == "a is 2 in axis 0 of input 1, but 3 in axis 0 of input 2"

expect solved("3 ->", [[4]]) == "axis 0 of input 0 has size 4, which isn't 3"
expect solved("1 ->", [[4]]) == "axis 0 of input 0 has size 4, which isn't 1"

expect solved("(h 2), (h 3) ->", [[4], [9]])
  == "axis 0 of input 1 has size 9, which isn't 2 (h, from axis 0 of input 0) * 3; "
    + "h is 2 because axis 0 of input 0 has size 4; 2 is in the expression at byte 3"

expect solved("(h w) ->", [[12]], [("h", 5)])
  == "axis 0 of input 0 has size 12, which isn't a multiple of 5 (h, from the given sizes)"

expect solved("(a b), (b 0) ->", [[6], [6]])
  == "axis 0 of input 1 has size 6, which isn't a multiple of 0"

expect solved("(h w) ->", [[12]])
  == "axis 0 of input 0 has size 12, which isn't enough to find h and w"

expect solved("(h w) ->", [[1]])
  == "axis 0 of input 0 has size 1, which isn't enough to find h and w"

expect solved("(h 0) ->", [[0]]) == "axis 0 of input 0 has size 0, which isn't enough to find h"

// These would wrap around to 0.
expect solution("(4294967296 4294967296) ->", [[0]]) fails :group_mismatch(_)

test "a conflict points to both uses" {
  first = InputAxis { input: 0, axis: 1, span: Span { start: 2, end: 3 } }
  second = InputAxis { input: 1, axis: 0, span: Span { start: 5, end: 6 } }
  _ = solution("i j, j k -> i k", [[2, 3], [4, 5]]) catch e {
    expect e == :conflict(
      Use { name: "j", size: 3, source: :input(first) },
      Use { name: "j", size: 4, source: :input(second) },
    )

    return
  }

  expect false
}
