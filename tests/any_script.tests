// Checks names and error reports on the characters that Unicode has, and not just on a few.

import axes
import unicode
import ./helpers/calls { explained }

fn characters_where(is_wanted: fn(Char) -> Bool) -> List<Char> {
  var found = List<Char>()
  for code in 0..=0x10ffff {
    if Char.of(u32(code)) is some(c) and is_wanted(c) { found.push(c) }
  }

  found
}

// Whether "i first, second k -> i k" gets a plan, though those two axes have different sizes.
fn are_two_axes(first: Str, second: Str) -> Bool {
  _ = axes.plan("i {first}, {second} k -> i k", [[2, 3], [4, 5]]) catch _ { return false }
  true
}

test "a name doesn't become two axes by how it was typed" {
  expect are_two_axes("폭", "높이")
  expect not are_two_axes("폭", "\u{1111}\u{1169}\u{11a8}")  // The same syllable, in three parts.
  expect not are_two_axes("\u{3a9}", "\u{2126}")             // Omega, and the sign for ohms.
  expect not are_two_axes("j", "j\u{3164}")                  // An invisible letter.
}

test "no two spellings of the same text are two axes" {
  decomposable = characters_where(c => unicode.nfd("{c}") != "{c}")
  expect decomposable.size > 13_000
  for c in decomposable {
    name = "a{c}"
    for other in [unicode.nfd(name), unicode.nfc(name)] {
      expect not are_two_axes(name, other) and not are_two_axes(other, name)
    }
  }
}

test "no invisible character tells two axes apart" {
  for c in characters_where(unicode.is_default_ignorable) {
    for name in ["{c}ab", "a{c}b", "ab{c}"] { expect not are_two_axes("ab", name) }
  }
}

test "either spelling works alone, and both are shown if they meet" {
  name = each("\u{3a9}", "\u{2126}")
  expect axes.plan("({name} b) -> {name}", [[6]], [(name, 2)]).sizes[name] == 2
  expect explained("\u{3a9} -> b \u{2126}", [[2]]) == """
    \u{2126} is typed with different code points at bytes 0 and 8
      \u{3a9} -> b \u{2126}
      ^      ^
    """
}

test "a size that's given for a name's other spelling is told so" {
  expression = "(\u{e9} b) -> b \u{e9}"
  expect explained(expression, [[6]], [("e\u{301}", 2)]) == """
    e\u{301} is typed with different code points in the given sizes and at byte 1
      (\u{e9} b) -> b \u{e9}
       ^
    """

  expect axes.plan(expression, [[6]], [("\u{e9}", 2)]).output_shape == [3, 2]
  expect explained(expression, [[6]], [("e", 2)])
    == "a size was given for e, which isn't in the expression\n  {expression}"
}

// The name's leftmost use is at byte 2, whether that's in an input or in the output.
fn expect_given_refused(written: Str, given: Str) {
  for expression in ["b {written}, {written} -> {written}", "->{written}"] {
    shapes = expression.cut_text("->").0.split(',').map(input => input.words().map(_ => 2))
    _ = axes.plan(expression, shapes, [(given, 2)]) catch error {
      if unicode.nfd(written) == unicode.nfd(given) {
        expect "{error}".contains("typed with different code points")
        expect error.spans() == [axes.Span { start: 2, end: 2 + written.size }]
      } else {
        expect error == :unused_size(given)
      }

      continue
    }

    panic("{expression} was accepted")
  }
}

test "a given name is only said to be absent if no spelling of it is there" {
  set_time_limit(120s)

  // Some of these only look alike, as a full-width letter and its plain form do.
  for c in characters_where(c => unicode.nfkd("{c}") != "{c}") {
    name = "a{c}"
    spellings = Set.of([name, unicode.nfc(name), unicode.nfd(name), unicode.nfkc(name)]).keys()
    for written in spellings.filter(each => is_name(each)) {
      for given in spellings.filter(each => each != written) {
        expect_given_refused(written, given)
      }
    }
  }
}

test "a name may be a word whose letters carry marks" {
  // Height in Hindi, width in Thai and Tamil, and a French word with its accent typed separately.
  name = each("ऊँचाई", "กว้าง", "அகலம்", "dure\u{301}e")
  plan = axes.plan("({name} c) -> c {name}", [[6]], [(name, 2)])
  expect plan.output_shape == [3, 2] and plan.sizes[name] == 2
}

fn is_name(text: Str) -> Bool {
  plan = axes.plan("{text} ->", [[2]]) catch _ { return false }
  plan.sizes.keys() == [text]
}

// Unicode's rule for identifiers (UAX 31) says what each script needs to write its words. It also
// has numerals, symbols and punctuation, which a name doesn't.
fn word_characters() -> List<Char> {
  ranges = unicode.property_ranges("XID_Continue") else panic("no such property")
  var found = List<Char>()
  for range in ranges.chunks(2) {
    for code in range[0]..=range[1] { found.push(Char.of(u32(code)) else panic("no such code")) }
  }

  found.filter(c => {
    unicode.category(c).label[0] is 'L' | 'M' and not unicode.is_default_ignorable(c)
  })
}

test "a name may be any visible word of any script" {
  characters = word_characters()
  expect characters.size > 100_000
  for c in characters {
    expect is_name("a{c}")

    // A mark needs a letter to sit on.
    expect is_name("{c}a") == unicode.is_letter(c)
  }
}

test "a fault with no width of its own is still underlined" {
  expect explained("a \u{200b}b -> a", [[2, 3]]).ends_with("\n  a \u{25cc}\u{200b}b -> a\n    ^")
  expect explained("a \u{301} -> a", [[2]]).ends_with("\n  a \u{25cc}\u{301} -> a\n    ^")
}

// The characters that a terminal doesn't simply show in a column or two, and a sample of the rest.
fn odd_characters() -> List<Char> {
  characters_where(c => {
    unicode.char_width(c) == 0
      or c.is_unsafe_to_print()
      or unicode.is_default_ignorable(c)
      or Int(c) % 101 == 0
  })
}

test "whatever the character, a fault at it is underlined, and so is one after it" {
  for c in odd_characters().filter(each => not each.is_space()) {
    // Either the character is refused, or it's a name that has no size.
    [_, line, marks] = explained("a -> {c} a", [[2]]).lines() else panic("nothing is underlined")
    expect marks.find('^') == "  a -> ".size
    expect marks.size == unicode.display_width(line.trim_suffix(" a"))

    if is_name("a{c}") {
      report = explained("a{c} -> b", [[2]]).lines()
      expect report[2] == "^".pad_start(unicode.display_width(report[1]))
    }
  }
}

test "a given name can't clear the screen, add a line or pass for another name" {
  name = each("\u{1b}a", "\na", "\u{200b}a")
  expect explained("a -> a", [[2]], [(name, 2)])
    == "a size was given for \u{fffd}a, which isn't in the expression\n  a -> a"
}

test "no character in an expression or a given name makes an error unsafe or hides in its message" {
  for c in odd_characters() {
    for (expression, name) in [("a{c} -> b", "a"), ("a -> a", "b{c}")] {
      _ = axes.plan(expression, [[2]], [(name, 2)]) catch e {
        expect "{e}".chars.all(each => not unicode.is_default_ignorable(each))
        lines = e.explain(expression).split('\n').list()
        expect lines[0] == "{e}" and lines.size == if e.spans().is_empty() { 2 } else { 3 }
        expect lines.all(line => line.chars.all(each => not each.is_unsafe_to_print()))
        continue
      }

      panic("{expression} was accepted")
    }
  }
}
