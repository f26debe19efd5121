// Makes one mistake in a random case, such as a stray character or a missing axis, and expects the
// one error that describes it.

import axes { Span, SyntaxProblem, WrongInputCount, WrongRank }
import random
import ./helpers/calls { refusal }
import ./helpers/cases { Case, ellipsis, names, random_case, underlined }

// With every name's size given, the mistake is all that's wrong.
fn sound_case(seed: Int) -> Case { random_case(u32(seed)).with_every_size() }

fn inserted(case: Case, at: Int, text: Str) -> Case {
  Case { ..case, expression: "{case.expression[..at]}{text}{case.expression[at..]}" }
}

fn expect_report(case: Case, error: axes.Error, message: Str, spans: [Span]) {
  expect error.spans() == spans
  expect error.explain(case.expression) == underlined(message, case.expression, spans)
}

// Puts the text between two spaces, and expects it to be blamed.
fn expect_blamed(case: Case, at: Int, text: Str, problem: SyntaxProblem) {
  broken = inserted(case, at, " {text} ")
  span = Span { start: at + 1, end: at + 1 + text.size }
  error = refusal(broken.expression, case.shapes(), broken.given_sizes())
  expect error == :syntax(problem, span)
  expect_report(broken, error, "at byte {span.start}: {problem.message}", [span])
}

test "a stray word or mark is blamed, wherever it is" {
  for seed in 0..300 {
    case = sound_case(seed)
    for array, pattern in case.inputs + [case.output] {
      for at in pattern.items.map(item => item.span.start) + [pattern.span.end] {
        expect_blamed(case, at, "→", :unexpected_character)
        expect_blamed(case, at, "(", :unclosed_group)
        expect_blamed(case, at, ")", :unopened_group)
        expect_blamed(case, at, "2é", :name_starts_with_digit)
        expect_blamed(case, at, "9223372036854775808", :number_too_large)
        if array == case.inputs.size {
          expect_blamed(case, at, ",", :second_output)
          expect_blamed(case, at, "->", :second_arrow)
        } else if pattern.terms().all(term => term.axis != ellipsis) {
          expect_blamed(case, at, "(2 (...))", :ellipsis_in_input_group)
        }
      }
    }

    if not case.expression.contains("...") {
      expect_blamed(case, case.output.span.start, "...", :ellipsis_only_in_output)
    }
  }
}

test "a name that's twice in one array has both places shown" {
  for seed in 0..300 {
    case = sound_case(seed)
    for pattern in case.inputs + [case.output] {
      for term in pattern.terms().filter(term => not case.is_number(term.axis)) {
        word = case.expression[term.span.start..term.span.end]
        broken = inserted(case, pattern.span.end, " {word}")
        again = Span { start: pattern.span.end + 1, end: pattern.span.end + 1 + word.size }
        error = refusal(broken.expression, case.shapes(), broken.given_sizes())
        expect error == :duplicate_axis(word, term.span, again)
        message = "{word} is used twice in one array, at bytes {term.span.start} and {again.start}"
        expect_report(broken, error, message, [term.span, again])
      }
    }
  }
}

test "a shape with the wrong number of axes is refused, unless an ellipsis can cover them" {
  var rng = random.new(0)
  for seed in 0..1_000 {
    case = sound_case(seed)
    input = rng.below(case.inputs.size)
    pattern = case.inputs[input]
    shape = List.filled(rng.below(pattern.items.size + 3), 2)
    needed = pattern.items.count(item => not item.is_ellipsis())
    if shape.size == needed or (shape.size > needed and needed < pattern.items.size) { continue }

    var shapes = case.shapes()
    shapes[input] = shape
    error = refusal(case.expression, shapes, case.given_sizes())
    expect error == :wrong_rank(WrongRank { input, shape, span: pattern.span })
    message = "input {input} has the shape {shape}, which is the wrong number of axes"
    expect_report(case, error, message, [pattern.span])
  }
}

test "a missing or extra shape is refused" {
  for seed in 0..100 {
    case = sound_case(seed)
    shapes = case.shapes()
    for wrong in [copy shapes[1..], shapes + shapes[..1]] {
      error = refusal(case.expression, wrong, case.given_sizes())
      expect error
        == :wrong_input_count(WrongInputCount { expected: shapes.size, actual: wrong.size })
      expect error.spans().is_empty()
    }
  }
}

test "a size for a name that isn't in the expression is refused" {
  for seed in 0..300 {
    case = sound_case(seed)
    for axis, name in names {
      if case.given.has(axis) { continue }
      error =
        refusal(case.expression, case.shapes(), case.given_sizes() + [(name[..], case.sizes[axis])])
      expect error == :unused_size(name)
      expect_report(case, error, "a size was given for {name}, which isn't in the expression", [])
    }
  }
}
