// Checks which error a call gets when more than one thing is wrong with it.

import axes { Span }
import ./helpers/calls { byte_ranges, refusal }

test "a missing size comes before a wrong rank, and an unused size before both" {
  expect refusal("a -> a b", [[2, 3]]) == :missing_size("b", Span { start: 7, end: 8 })
  expect refusal("a -> a b", [[2, 3]], [("c", 2)]) == :unused_size("c")
}

test "the number of shapes comes before the given sizes" {
  expect "{refusal("a -> a", [[2], [3]], [("z", -1)])}" == "expected 1 shape, but got 2"
}

test "of a wrong rank and an ellipsis that disagrees, the leftmost comes first" {
  expect refusal("..., ..., a ->", [[2], [3], []]) is :ellipsis_conflict(_, _)
  expect refusal("..., a, ... ->", [[2], [], [3]]) is :wrong_rank(_)
}

test "a negative size comes before an unasked repeat, and after ellipses that disagree" {
  error = refusal("..., ... -> ...", [[-2, 3], [3]])
  expect error is :negative_size(-2, _) and byte_ranges(error) == [(0, 3)]
  expect "{refusal("..., ... -> ...", [[2, -3], [4]])}"
    == "... is [2, -3] in input 0, but [4] in input 1"
}

test "an unasked repeat comes before a conflict" {
  error = refusal("... a, ... a -> ... a", [[2, 3], [4]])
  expect error is :unasked_repeat(_, _) and byte_ranges(error) == [(0, 3), (7, 10)]
}
