// Reads an expression, and refuses those that no shapes could make sense of.

must only panic explicitly

import scan
import unicode
import ./errors { Error, Span }

pub type Word = name(Text) | number(Int) | ellipsis
pub data Term { word: Word, span: Span }

// A term that stands alone, or all of those inside one outermost pair of parentheses.
pub data Item { terms: List<Term>, is_group: Bool, span: Span } where is_group or terms.size == 1

// The axes of one array.
pub data Pattern { items: List<Item>, span: Span }

pub data Expression { inputs: List<Pattern>, output: Pattern }

// Whether this stands for any number of an array's axes. Every other item stands for one.
pub fn Item.is_ellipsis(self) -> Bool { not @is_group and @has_ellipsis() }

fn Item.has_ellipsis(self) -> Bool { @terms.any(term => term.word is :ellipsis) }

// Visits every term from left to right, whichever item it's in.
pub fn Pattern.each_term<E>(self, visit: fn(Term) fails E) fails E {
  for item in @items {
    for term in item.terms { visit(term) }
  }
}

pub spec fn has_one_ellipsis_at_most(items: [Item]) -> Bool {
  every i in 0..items.size {
    every j in 0..i {
      items[i].terms.all(term => term.word is not :ellipsis)
        or items[j].terms.all(term => term.word is not :ellipsis)
    }
  }
}

// Whether these bytes of the text read as this number.
pub spec fn is_written_at(number: Int, span: Span, text: Str) -> Bool {
  span.start <= span.end <= text.size and parsed_int(text.bytes[span.start..span.end]) == number
}

spec fn are_numbers_written(terms: [Term], text: Str) -> Bool {
  every term in terms {
    if term.word is :number(number) { is_written_at(number, term.span, text) }
  }
}

spec fn is_read_from(items: [Item], text: Str) -> Bool {
  every item in items { are_numbers_written(item.terms, text) }
}

// A Scanner's own type only says that what's left is no longer than its text.
spec fn is_scanning(scanner: scan.Scanner, text: Str) -> Bool {
  scanner.text == text and scanner.rest.bytes == text.bytes[text.size - scanner.rest.size..]
}

pub fn parse(text: Str) -> Expression fails Error {
  claim if succeeds {
    every input in result.inputs { has_one_ellipsis_at_most(input.items) }
  }

  claim if succeeds {
    is_read_from(result.output.items, text)
      and every input in result.inputs { is_read_from(input.items, text) }
  }

  claim succeeds or fails :syntax(_, _) | :duplicate_axis(_, _, _) | :two_spellings(_, _, _)

  var scanner = scan.new(text)
  var inputs: List<Pattern> = [read_pattern(edit scanner)]
  while scanner.eat(",") { inputs.push(read_pattern(edit scanner)) }
  if not scanner.eat("->") {
    fail :syntax(:missing_arrow, span_since(scanner, scanner.offset()))
  }

  output = read_pattern(edit scanner)
  end = scanner.offset()
  if scanner.eat(",") { fail :syntax(:second_output, span_since(scanner, end)) }
  if scanner.eat("->") { fail :syntax(:second_arrow, span_since(scanner, end)) }

  expression = Expression { inputs, output }
  check_ellipses(expression)

  // Text in ASCII has only one spelling.
  if not text.is_ascii() { check_spellings(expression) }
  expression
}

// Reads up to the next comma or arrow, or to the end of the text.
fn read_pattern(edit scanner: scan.Scanner) -> Pattern fails Error {
  proved require is_scanning(scanner, scanner.text)
  claim if succeeds { is_scanning(scanner, old scanner.text) }
  claim if succeeds { is_read_from(result.items, scanner.text) }
  claim scanner.remaining() <= old scanner.remaining()
  claim if succeeds { has_one_ellipsis_at_most(result.items) }

  skip_spaces(edit scanner)
  start = scanner.offset()
  var items = List<Item>()
  while not is_at_pattern_end(scanner) {
    decreases scanner.remaining()

    items.push(read_item(edit scanner))
    skip_spaces(edit scanner)
  }

  check_duplicates(items)
  Pattern { items, span: Span { start, end: items.last()?.span.end else start } }
}

// Parentheses inside a group are dropped, since ((a b) c) orders its elements just as (a b c) does.
fn read_item(edit scanner: scan.Scanner) -> Item fails Error {
  proved require is_scanning(scanner, scanner.text)
  claim if succeeds { is_scanning(scanner, old scanner.text) }
  claim if succeeds { are_numbers_written(result.terms, scanner.text) }
  claim scanner.remaining() <= old scanner.remaining()
  claim if succeeds { scanner.remaining() < old scanner.remaining() }

  start = scanner.offset()
  if not scanner.eat("(") {
    term = read_term(edit scanner)
    return Item { span: term.span, terms: [term], is_group: false }
  }

  opening = span_since(scanner, start)
  var terms = List<Term>(), depth = 1
  while depth > 0 {
    decreases scanner.remaining()

    skip_spaces(edit scanner)
    if is_at_pattern_end(scanner) { fail :syntax(:unclosed_group, opening) }
    if scanner.eat("(") {
      depth += 1
    } else if scanner.eat(")") {
      depth -= 1
    } else {
      terms.push(read_term(edit scanner))
    }
  }

  Item { terms, is_group: true, span: span_since(scanner, start) }
}

fn read_term(edit scanner: scan.Scanner) -> Term fails Error {
  proved require is_scanning(scanner, scanner.text)
  claim if succeeds { is_scanning(scanner, old scanner.text) }
  claim if succeeds { are_numbers_written([result], scanner.text) }
  claim scanner.remaining() <= old scanner.remaining()
  claim if succeeds { scanner.remaining() < old scanner.remaining() }

  start = scanner.offset()
  if scanner.eat("...") {
    return Term { word: :ellipsis, span: span_since(scanner, start) }
  }

  if scanner.eat(")") { fail :syntax(:unopened_group, span_since(scanner, start)) }

  starts_with_mark = scanner.peek() is some(first) and is_mark(first)
  text = if starts_with_mark { "" } else { scanner.eat_chars_while(is_in_word) }
  if text.is_empty() {
    _ = scanner.next()
    fail :syntax(:unexpected_character, span_since(scanner, start))
  }

  span = span_since(scanner, start)
  if not text[0].is_digit() { return Term { word: :name(text), span } }
  if not text.bytes.all(byte => byte.is_digit()) { fail :syntax(:name_starts_with_digit, span) }
  number = text.to_int() else fail :syntax(:number_too_large, span)
  Term { word: :number(number), span }
}

// An invisible letter or mark would make two axes of what looks like one name.
fn is_in_word(c: Char) -> Bool {
  c is '0'..='9' | '_'
    or ((unicode.is_letter(c) or is_mark(c)) and not unicode.is_default_ignorable(c))
}

// Many scripts write their vowels, tones or accents as marks on the letter before.
fn is_mark(c: Char) -> Bool { unicode.category(c) is :nonspacing_mark | :spacing_mark }

// A name that's twice in an input would pick out a diagonal, and one that's twice in the output
// would have to fill the rest of a square with something. No step does either.
fn check_duplicates(items: [Item]) fails Error {
  claim if succeeds { has_one_ellipsis_at_most(items) }

  var seen = Map<Text, Span>()
  for at, item in items {
    invariant has_one_ellipsis_at_most(items[..at])
    invariant seen.has("...")
      or every done in items[..at] { done.terms.all(term => term.word is not :ellipsis) }

    spec had_ellipsis = seen.has("...")
    for index, term in item.terms {
      invariant if had_ellipsis { seen.has("...") }
      invariant if item.terms[..index].any(done => done.word is :ellipsis) {
        seen.has("...") and not had_ellipsis
      }

      name: Text = match term.word {
        :name(name) => name
        :ellipsis => "..."
        :number(_) => continue
      }

      if seen.get(name) is some(first) { fail :duplicate_axis(name, first, term.span) }
      seen[name] = term.span
    }
  }
}

// Only an ellipsis that stands alone in an input can tell how many axes it covers.
fn check_ellipses(expression: Expression) fails Error {
  for input in expression.inputs {
    if input.items.first_where(item => item.is_group and item.has_ellipsis()) is some(item) {
      fail :syntax(:ellipsis_in_input_group, item.span)
    }
  }

  if expression.inputs.any(input => input.items.any(item => item.is_ellipsis())) { return }
  if expression.output.items.first_where(item => item.has_ellipsis()) is some(item) {
    fail :syntax(:ellipsis_only_in_output, item.span)
  }
}

// Unicode can spell the same text in several ways. Two of them can't be two axes, since they look
// alike, and they can't be one, since a plan's `sizes` would then lack one of the caller's names.
fn check_spellings(expression: Expression) fails Error {
  claim succeeds or fails :two_spellings(_, _, _)

  var first_uses = Map<Text, Term>()
  for pattern in expression.inputs + [expression.output] {
    pattern.each_term(term => {
      :name(name) = term.word else return
      first = first_uses.get_or_insert(unicode.nfc(name), term)
      if first.word != term.word { fail Error.two_spellings(name, first.span, term.span) }
    })
  }
}

// The leftmost place that has this name, however it's spelled there.
pub fn find_any_spelling(name: Str, expression: Expression) -> Span? {
  wanted = unicode.nfc(name)
  var found: Span? = none
  for pattern in expression.inputs + [expression.output] {
    pattern.each_term(term => {
      if found is none and term.word is :name(written) and unicode.nfc(written) == wanted {
        found = term.span
      }
    })
  }

  found
}

fn is_at_pattern_end(scanner: scan.Scanner) -> Bool {
  var ahead = copy scanner
  ahead.is_at_end() or ahead.eat(",") or ahead.eat("->")
}

fn skip_spaces(edit scanner: scan.Scanner) { _ = scanner.eat_chars_while(c => c.is_space()) }

fn span_since(scanner: scan.Scanner, start: Size) -> Span { Span { start, end: scanner.offset() } }
