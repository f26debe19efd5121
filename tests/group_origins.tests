// Checks that an error about a group shows all that its known sizes were worked out from.

import axes { Error, Span }
import ./helpers/calls { byte_ranges, explained, refusal }
import ./helpers/cases { product, random_case, random_chain }
import ./helpers/damage { Call, Fact, damaged_call, divides, places, worded }

test "a bad split underlines the group, and where its sizes came from" {
  expect explained("(h w), h -> w", [[12], [5]]) == """
    axis 0 of input 0 has size 12, which isn't a multiple of 5 (h, from axis 0 of input 1)
      (h w), h -> w
      ^^^^^  ^
    """
}

test "a group that doesn't multiply out underlines the other uses of its axes" {
  expect explained("(h 2), h -> h", [[8], [5]]) == """
    axis 0 of input 0 has size 8, which isn't 5 (h, from axis 0 of input 1) * 2
      (h 2), h -> h
      ^^^^^  ^
    """
}

test "an error shows the input that a known size was worked out from, and no other" {
  expression = "z, a, (a b), (b c) -> z c"
  error = refusal(expression, [[7], [2], [12], [20]])
  expect error is :uneven_split(_)
  expect error.explain(expression)
    == "axis 0 of input 3 has size 20, which isn't a multiple of 6 (b, from axis 0 of input 2); "
      + "b is 6 because axis 0 of input 2 has size 12; a is 2 in axis 0 of input 1\n"
      + "  z, a, (a b), (b c) -> z c\n"
      + "     ^  ^^^^^  ^^^^^"
  expect axes.plan(expression, [[7], [3], [12], [20]]).output_shape == [7, 5]
}

test "it shows a given size that a known size was worked out from" {
  error = refusal("q (h d), k (g d) -> h g q k", [[5, 4_096], [7, 1_024]], [("h", 2)])
  expect error is :uneven_split(_)
  expect "{error}"
    == "axis 1 of input 1 has size 1024, which isn't a multiple of 2048 "
      + "(d, from axis 1 of input 0); d is 2048 because axis 1 of input 0 has size 4096; "
      + "h is 2 in the given sizes"
}

test "it shows each of several given sizes, and none that has no part in it" {
  error = refusal("(h w), (h k) -> h r", [[8], [15]], [("w", 2), ("r", 7), ("k", 3)])
  expect error is :group_mismatch(_)
  expect "{error}"
    == "axis 0 of input 1 has size 15, which isn't 4 (h, from axis 0 of input 0) * 3 "
      + "(k, from the given sizes); h is 4 because axis 0 of input 0 has size 8; "
      + "w is 2 in the given sizes"
}

test "it shows the latest size first, and a given size that two others rest on once" {
  expression = "(a b), (a c), (b c) ->"
  error = refusal(expression, [[6], [10], [16]], [("a", 2)])
  expect "{error}"
    == "axis 0 of input 2 has size 16, which isn't 3 (b, from axis 0 of input 0) * 5 "
      + "(c, from axis 0 of input 1); c is 5 because axis 0 of input 1 has size 10; "
      + "b is 3 because axis 0 of input 0 has size 6; a is 2 in the given sizes"
  expect byte_ranges(error) == [(14, 19), (0, 5), (7, 12)]

  sizes = axes.plan(expression, [[6], [10], [15]], [("a", 2)]).sizes
  expect sizes["b"] == 3 and sizes["c"] == 5
}

test "two equal numbers are both shown" {
  error = refusal("(2 h 2), (h k) ->", [[12], [5]])
  expect "{error}".ends_with(
    "has size 12; 2 is in the expression at byte 5; 2 is in the expression at byte 1"
  )
  expect byte_ranges(error) == [(9, 14), (0, 7), (5, 6), (1, 2)]
}

test "a size that many others rest on is shown once" {
  // Each size rests on the two before it, so there are trillions of ways back to the first.
  groups = List.filled_by(70, at => "(a{at} a{at + 1} a{at + 2})")
  shapes = List.filled(71, List.filled(1, 1)) + [[2]]
  error = refusal("a0, a1, {groups.join(", ")}, (a70 a71) ->", [[1]] + shapes)
  expect error.spans().size == 73 and error.spans().has(Span { start: 0, end: 2 })
  expect "{error}".count("a0 is 1 in axis 0 of input 0") == 1
}

test "a group that's short of sizes only shows its own" {
  expression = "a, (a b), (b c d) ->"
  expect refusal(expression, [[2], [12], [18]]).explain(expression) == """
    axis 0 of input 2 has size 18, which isn't enough to find c and d
      a, (a b), (b c d) ->
         ^^^^^  ^^^^^^^
    """
}

// Whether a reader of the error is told this fact's size, and where it is.
fn Call.is_shown(self, fact: Fact, error: Error) -> Bool {
  if fact.source is :number(span) { return error.spans().has(span) }
  (message, source) = ("{error}", worded(fact.source))
  if not places([fact.source]).all(span => error.spans().has(span)) { return false }
  if message.contains("{source} has size {fact.size}") { return true }
  [axis] = fact.group else return false
  message.contains("{@case.labels[axis]} is {fact.size} in {source}")
    or message.contains(" {fact.size} ({@case.labels[axis]}, from {source})")
}

// Whether any sizes meet these facts, with those that have been chosen. An axis that isn't 0 might
// as well be 1, unless it divides one of the facts' sizes.
fn can_meet(facts: [Fact], chosen: Map<Int, Int>) -> Bool {
  [fact, ..] = facts else return true
  axis = fact.group.first_where(each => not chosen.has(each))
    else return product(fact.group.map(each => chosen[each])) == fact.size
      and can_meet(facts[1..], chosen)

  var more = copy chosen
  for size in 0..=max(1, facts.map(each => each.size).max() else 0) {
    if size > 1 and not facts.any(each => each.size > 0 and divides(size, each.size)) { continue }
    more[axis] = size
    if can_meet(facts, more) { return true }
  }

  false
}

test "the sizes that an error about a group shows are enough to rule out a plan" {
  set_time_limit(120s)

  var lengths = Map<Int, Int>()
  for seed in u32(0)..3_000 {
    call = damaged_call(seed, if seed % 2 == 0 { random_chain(seed) } else { random_case(seed) })
    _ = call.plan() catch error {
      if error is not :group_mismatch(_) | :uneven_split(_) { continue }
      shown = call.facts().filter(fact => call.is_shown(fact, error))
      expect ("{error}", can_meet(shown, Map())) == ("{error}", false)
      lengths.increment(min(shown.size, 6))
    }
  }

  expect lengths.size == 6 and lengths.all((_, count) => count >= 20)
}
