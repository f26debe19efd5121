// Why an expression or its shapes were refused.

import unicode

// The bytes `start..end` of an expression.
pub data Span { start: Size, end: Size }

pub table SyntaxProblem   | message: Str {
  unexpected_character    | "expected a name, a number, an ellipsis or a parenthesis"
  missing_arrow           | "expected -> and then the output's axes"
  second_arrow            | "an expression has only one ->"
  second_output           | "an expression has only one output"
  unclosed_group          | "this ( is never closed"
  unopened_group          | "this ) closes nothing"
  name_starts_with_digit  | "a name can't start with a digit"
  number_too_large        | "this number is too large for a size"
  ellipsis_in_input_group | "an input's axis can't be split into an ellipsis"
  ellipsis_only_in_output | "the output has an ellipsis, but no input does"
}

// Where a size came from.
pub type Source =
  | input(InputAxis)
  | number(Span)
  // The sizes that the caller passed by name.
  | given

// One axis of one input, both counted from 0, and the part of the expression that describes it.
pub data InputAxis { input: Size, axis: Size, span: Span }

// A place that gives an axis its size.
pub data Use { name: Text, size: Int, source: Source } where size >= 0

// A group in an input, with its size, the axes in it whose sizes are known, and the others' names.
pub data BadGroup {
  size: Int,
  source: Source,
  known: List<Use>,
  unknown: List<Text>,
  // If the group doesn't match or divide, this has each known size, and all that those were worked
  // out from. Each axis is listed once, before the ones that it rests on.
  origins: List<Origin> = [],
}

// How an axis got its size. If that was by splitting the group at `use.source`, this has the whole
// group's size too.
pub data Origin { use: Use, group_size: Int? }

// The sizes that an ellipsis covers in one input.
pub data EllipsisUse { input: Size, sizes: List<Int>, span: Span }

pub data WrongInputCount { expected: Size, actual: Size }
pub data WrongRank { input: Size, shape: List<Int>, span: Span }

// The caller's limit on the elements in one array, and one with which the call would get a plan.
pub data OverLimit {
  limit: Int,
  needed: Int,
  // The call was for the cheapest order, but had too many inputs for every order to be tried.
  may_need_less: Bool = false,
}

pub type Error =
  | syntax(SyntaxProblem, Span)
  // One array has this name, or the ellipsis, in both of these places.
  | duplicate_axis(Text, Span, Span)
  // These places have the same name in different code points, such as é as one and as two.
  | two_spellings(Text, Span, Span)
  // These places are in different arrays, and both have this number, which isn't 1.
  | shared_number(Int, Span, Span)
  | wrong_input_count(WrongInputCount)
  | wrong_rank(WrongRank)
  | negative_size(Int, Source)
  // A size was given for a name that isn't in the expression.
  | unused_size(Text)
  // A size was given for this name, which the expression has in different code points. The place is
  // its leftmost use.
  | given_spelling(Text, Span)
  // This name is only in the output, and no size was given for it.
  | missing_size(Text, Span)
  | ellipsis_conflict(EllipsisUse, EllipsisUse)
  // The first ellipsis lacks an axis of the second, which is the longest. Its input would have to
  // be repeated along that axis, and the expression asks for no sum or repeat.
  | unasked_repeat(EllipsisUse, EllipsisUse)
  // Two uses of one name disagree about its size.
  | conflict(Use, Use)
  // All of a group's sizes are known, and they don't multiply to the input's size.
  | group_mismatch(BadGroup)
  // One of a group's sizes is unknown, and the division isn't exact.
  | uneven_split(BadGroup)
  // Several of a group's sizes are unknown, or finding the last would mean dividing 0 by 0.
  | ambiguous_split(BadGroup)
  // An array or one of its axes would have these sizes, and their product doesn't fit in an Int.
  | too_large(List<Int>)
  // The caller's limit is all that prevents a plan.
  | over_limit(OverLimit)

// The parts of the expression that are at fault. A given size isn't written there, so it has none.
pub fn Error.spans(self) -> List<Span> {
  match self {
    :syntax(_, span) | :given_spelling(_, span) | :missing_size(_, span) => [span]
    :duplicate_axis(_, first, second) | :two_spellings(_, first, second) => [first, second]
    :shared_number(_, first, second) => [first, second]
    :wrong_rank(wrong) => [wrong.span]
    :negative_size(_, source) => source.spans()
    :ellipsis_conflict(first, second) => [first.span, second.span]
    :unasked_repeat(short, longest) => if short.input < longest.input {
      [short.span, longest.span]
    } else {
      [longest.span, short.span]
    }
    :conflict(first, second) => first.source.spans() + second.source.spans()
    :group_mismatch(group) | :uneven_split(group) | :ambiguous_split(group) => group.spans()
    :wrong_input_count(_) | :unused_size(_) | :too_large(_) | :over_limit(_) => []
  }
}

// Returns the message, and below it the expression that was refused, with its faults underlined.
pub fn Error.explain(self, expression: Str) -> Text {
  spans = @spans().sorted_by(span => span.start)
  var line = "", marks = "", next = 0, marked_until = 0

  // The extra space is for a fault at the very end.
  for (at, c) in unicode.char_indices("{expression} ") {
    var starts_fault = false
    for span in spans[next..] {
      if span.start > at { break }
      starts_fault = true
      marked_until = max(marked_until, max(span.end, span.start + 1))
      next += 1
    }

    shown = if c.is_space() { ' ' } else if c.is_unsafe_to_print() { '\u{fffd}' } else { c }

    // A fault with no width of its own needs something to be underlined.
    if starts_fault and unicode.char_width(shown) == 0 {
      line.add("◌")
      marks.add("^")
    }

    line.push_char(shown)
    marks.add((if at < marked_until { "^" } else { " " }).repeat(unicode.char_width(shown)))
  }

  "{self}\n  {line.trim_end()}\n  {marks}".trim_end()
}

fn Source.spans(self) -> List<Span> {
  match self {
    :input(place) => [place.span]
    :number(span) => [span]
    :given => []
  }
}

pub Source is Shown {
  fn text(self) -> Text {
    match self {
      :input(place) => "axis {place.axis} of input {place.input}"
      :number(_) => "the expression"
      :given => "the given sizes"
    }
  }
}

pub Error is Shown {
  fn text(self) -> Text {
    match self {
      :syntax(problem, span) => "at byte {span.start}: {problem.message}"
      :duplicate_axis(name, first, second) =>
        "{name} is used twice in one array, at bytes {first.start} and {second.start}"
      :two_spellings(name, first, second) =>
        "{name} is typed with different code points at bytes {first.start} and {second.start}"
      :shared_number(number, first, second) =>
        "{number} is in two arrays, at bytes {first.start} and {second.start}: "
          + "use a name for an axis that arrays share"
      :wrong_input_count(count) =>
        "expected {count.expected.with_noun("shape", "shapes")}, but got {count.actual}"
      :wrong_rank(wrong) =>
        "input {wrong.input} has the shape {wrong.shape}, which is the wrong number of axes"
      :negative_size(size, source) => "a size can't be negative, but there's {size} in {source}"
      :unused_size(name) => "a size was given for {printable(name)}, which isn't in the expression"
      :given_spelling(name, span) =>
        "{printable(name)} is typed with different code points in the given sizes and at byte "
          + "{span.start}"
      :missing_size(name, _) => "{name} isn't in any input, so its size has to be given"
      :ellipsis_conflict(first, second) => contrast(first, second)
      :unasked_repeat(short, longest) =>
        "{contrast(short, longest)}, so a repeat of input {short.input} would be needed: "
          + "to ask for one, name the axes that it lacks, as in \"b ..., ... -> b ...\""
      :conflict(first, second) =>
        "{first.name} is {first.size} in {first.source}, but {second.size} in {second.source}"
      :group_mismatch(group) =>
        "{group.heading()}, which isn't {group.factors()}{group.derivation()}"
      :uneven_split(group) =>
        "{group.heading()}, which isn't a multiple of {group.factors()}{group.derivation()}"
      :ambiguous_split(group) =>
        "{group.heading()}, which isn't enough to find {group.unknown.join(" and ")}"
      :too_large(sizes) => "the sizes {sizes} make more elements than an Int can count"
      :over_limit(over) =>
        "the limit on an array's elements is {over.limit}, but a plan needs {over.needed}"
          + over.caveat()
    }
  }
}

fn contrast(first: EllipsisUse, second: EllipsisUse) -> Text {
  "... is {first.sizes} in input {first.input}, but {second.sizes} in input {second.input}"
}

fn OverLimit.caveat(self) -> Str {
  if @may_need_less { "; not every order was tried, and another may need less" } else { "" }
}

// A given name hasn't been through the parser, so it may hold anything.
fn printable(name: Str) -> Text {
  var shown = ""
  for c in name.chars {
    is_hidden = c.is_unsafe_to_print() or unicode.is_default_ignorable(c)
    shown.push_char(if is_hidden { '\u{fffd}' } else { c })
  }

  shown
}

// Each origin, and whether it's of one of the group's own known sizes.
fn BadGroup.marked_origins(self) -> List<(read Origin, Bool)> {
  known = Set.of(@known)
  var marked = List<(read Origin, Bool)>()
  for origin in @origins { marked.push((origin, known.has(origin.use))) }
  marked
}

fn BadGroup.spans(self) -> List<Span> {
  var spans = @source.spans() + @known.flat_map(use => use.source.spans())
  for (origin, is_factor) in @marked_origins() {
    if not is_factor { spans += origin.use.source.spans() }
  }

  spans
}

fn BadGroup.heading(self) -> Text { "{@source} has size {@size}" }

fn BadGroup.factors(self) -> Text {
  if @known.is_empty() { return "1" }
  factors = @known.map(use => {
    if use.source is :number(_) {
      "{use.size}"
    } else {
      "{use.size} ({use.name}, from {use.source})"
    }
  })

  factors.join(" * ")
}

// What the factors leave out of how their sizes were found.
fn BadGroup.derivation(self) -> Text {
  var text = ""
  for (origin, is_factor) in @marked_origins() {
    use = origin.use
    if origin.group_size is some(size) {
      text.add("; {use.name} is {use.size} because {use.source} has size {size}")
    } else if is_factor {
      continue
    } else if use.source is :number(span) {
      text.add("; {use.size} is in the expression at byte {span.start}")
    } else {
      text.add("; {use.name} is {use.size} in {use.source}")
    }
  }

  text
}
