// Why an expression or its shapes were refused.

// The bytes `start..end` of an expression.
pub data Span { start: Size, end: Size }

pub table SyntaxProblem   | message: Str {
  unexpected_character    | "expected a name, a number, an ellipsis or a parenthesis"
  missing_arrow           | "expected -> and then the output's axes"
  second_arrow            | "an expression has only one ->"
  second_output           | "an expression has only one output"
  unclosed_group          | "this ( is never closed"
  unopened_group          | "this ) closes nothing"
  name_starts_with_digit  | "a name can't start with a digit"
  number_too_large        | "this number is too large for a size"
  ellipsis_in_input_group | "an input's axis can't be split into an ellipsis"
  ellipsis_only_in_output | "the output has an ellipsis, but no input does"
}

pub type Error =
  | syntax(SyntaxProblem, Span)
  // One array has this name, or the ellipsis, in both of these places.
  | duplicate_axis(Text, Span, Span)

pub Error is Shown {
  fn text(self) -> Text {
    match self {
      :syntax(problem, span) => "at byte {span.start}: {problem.message}"
      :duplicate_axis(name, first, second) =>
        "{name} is used twice in one array, at bytes {first.start} and {second.start}"
    }
  }
}
