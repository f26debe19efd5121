// Checks which expressions are refused for a number that two arrays share, and that their
// neighbors still get their plans or their own errors.

import axes { Span }
import /demo/grid { Grid }
import ./helpers/calls { explained, output }
import ./helpers/cases { Case, random_case, underlined }

fn shared(expression: Str, shapes: [List<Int>], given: [(Str, Int)] = []) -> Text {
  _ = axes.plan(expression, shapes, given) catch :shared_number(number, first, second) {
    return "{number} at {first.start}..{first.end} and {second.start}..{second.end}"
  }

  "accepted"
}

test "a number that two arrays share is refused" {
  expect shared("h w 3 -> 3 h w", [[1, 2, 3]]) == "3 at 4..5 and 9..10"
  expect shared("i 3, 3 k -> i k", [[2, 3], [3, 2]]) == "3 at 2..3 and 5..6"
  expect shared("(h 2) w -> (h 2) w", [[4, 3]]) == "2 at 3..4 and 14..15"
  expect shared("a 0 -> 0 a", [[2, 0]]) == "0 at 2..3 and 7..8"
}

test "the places are the leftmost number that an earlier array has, and its leftmost use" {
  expect shared("2 3 3 -> 03 2", [[2, 3, 3]]) == "3 at 2..3 and 9..11"
  expect shared("2, 3, 4, 3 3 2 -> 2", [[2], [3], [4], [3, 3, 2]]) == "3 at 3..4 and 9..10"
}

test "any other fault in the text comes first" {
  expect axes.plan("a 3 -> 3 a a", [[2, 3]]) fails :duplicate_axis(
    "a",
    Span { start: 9, end: 10 },
    Span { start: 11, end: 12 },
  )
  expect axes.plan("3, 3", [[3], [3]]) fails :syntax(:missing_arrow, _)
  expect axes.plan("3 -> 3 ...", [[3]]) fails :syntax(:ellipsis_only_in_output, _)
  expect axes.plan("3 \u{3a9} -> 3 \u{2126}", [[3, 2]]) fails :two_spellings(_, _, _)
}

test "a fault in the shapes or the given sizes comes after" {
  expect shared("2 3 3 -> 03 2", [[5]]) == "3 at 2..3 and 9..11"
  expect shared("3 -> 3", []) == "3 at 0..1 and 5..6"
  expect shared("3 -> 3", [[each(-1, 4)]]) == "3 at 0..1 and 5..6"
  expect shared("3 -> 3", [[3]], [("unused", 2)]) == "3 at 0..1 and 5..6"
  expect shared("3 -> 3 missing", [[3]]) == "3 at 0..1 and 5..6"
}

test "a name moves the axis that a number can't" {
  expect output(axes.plan("h w c -> c h w", [[1, 2, 3]], [("c", 3)]))
    == Grid { shape: [3, 1, 2], elements: [1, 4, 2, 5, 3, 6] }
}

test "one array may have a number twice" {
  expect output(axes.plan("(h 2) (w 2) -> h w", [[2, 4]]))
    == Grid { shape: [1, 2], elements: [14, 22] }
  expect output(axes.plan("h -> 2 (h 2)", [[2]]))
    == Grid { shape: [2, 4], elements: [1, 1, 2, 2, 1, 1, 2, 2] }
}

test "1 and () may be anywhere" {
  expect output(axes.plan("(h 2) 1 -> 1 (h 3)", [[4, 1]]))
    == Grid { shape: [1, 6], elements: [3, 3, 3, 7, 7, 7] }
  expect output(axes.plan("a 01 (), () 1 -> 01 () a", [[2, 1, 1], [1, 1]]))
    == Grid { shape: [1, 1, 2], elements: [1, 2] }
}

test "a name may have the same size as a number" {
  expect output(axes.plan("(h 2) -> (h r)", [[4]], [("r", 2)]))
    == Grid { shape: [4], elements: [3, 3, 7, 7] }
}

test "a shared number is underlined as it was written, with advice to use a name" {
  expect explained("(幅 012) -> 12 幅", [[24]]) == """
    12 is in two arrays, at bytes 5 and 13: use a name for an axis that arrays share
      (幅 012) -> 12 幅
          ^^^     ^^
    """
}

// The leftmost number other than 1 that an earlier array also has, with its leftmost use and then
// its own place.
fn shared_number(case: Case) -> (Int, Span, Span)? {
  arrays = (case.inputs + [case.output]).map(pattern => {
    pattern.terms().filter(term => case.is_number(term.axis))
  })

  for at, terms in arrays {
    for second in terms {
      number = case.sizes[second.axis]
      earlier = arrays[..at].flatten().filter(term => case.sizes[term.axis] == number)
      if number != 1 and earlier is [first, ..] { return (number, first.span, second.span) }
    }
  }

  none
}

test "a number is refused just when two arrays share it, whatever the shapes" {
  var refused = Map<Int, Int>()
  for seed in 0..3_000 {
    case = random_case(u32(seed), may_share_numbers: true).with_every_size()
    (number, first, second) = shared_number(case) else {
      expect case.plan(case.shapes()).output_shape == case.shape(case.output)
      continue
    }

    error = axes.Error.shared_number(number, first, second)
    for shapes in [case.shapes(), [], case.shapes().map(shape => shape + [-1])] {
      _ = case.plan(shapes) catch found {
        expect found == error
        continue
      }

      panic("{case.expression} was accepted")
    }

    expect error.spans() == [first, second]
    expect error.explain(case.expression) == underlined("{error}", case.expression, [first, second])
    refused.increment(number)
  }

  expect refused.size == 3 and refused.all((_, count) => count >= 20)
}
