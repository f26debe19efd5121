// Checks names and error reports on the characters that Unicode has, and not just on a few.

import axes
import unicode

fn characters_where(is_wanted: fn(Char) -> Bool) -> List<Char> {
  var found = List<Char>()
  for code in 0..=0x10ffff {
    if Char.of(u32(code)) is some(c) and is_wanted(c) { found.push(c) }
  }

  found
}

// Whether "i first, second k -> i k" gets a plan, though those two axes have different sizes.
fn are_two_axes(first: Str, second: Str) -> Bool {
  _ = axes.plan("i {first}, {second} k -> i k", [[2, 3], [4, 5]]) catch _ { return false }
  true
}

test "a name doesn't become two axes by how it was typed" {
  expect are_two_axes("폭", "높이")
  expect not are_two_axes("폭", "\u{1111}\u{1169}\u{11a8}")  // The same syllable, in three parts.
  expect not are_two_axes("\u{3a9}", "\u{2126}")             // Omega, and the sign for ohms.
  expect not are_two_axes("j", "j\u{3164}")                  // An invisible letter.
}

test "no two spellings of the same text are two axes" {
  decomposable = characters_where(c => unicode.nfd("{c}") != "{c}")
  expect decomposable.size > 13_000
  for c in decomposable {
    name = "a{c}"
    for other in [unicode.nfd(name), unicode.nfc(name)] {
      if are_two_axes(name, other) or are_two_axes(other, name) { panic("{name} is two axes") }
    }
  }
}

test "no invisible character tells two axes apart" {
  for c in characters_where(unicode.is_default_ignorable) {
    for name in ["{c}ab", "a{c}b", "ab{c}"] {
      if are_two_axes("ab", name) { panic("U+{Int(c).hex(4)} makes another axis") }
    }
  }
}
