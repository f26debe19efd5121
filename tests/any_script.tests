// Checks names and error reports on the characters that Unicode has, and not just on a few.

import axes

// Whether "i first, second k -> i k" gets a plan, though those two axes have different sizes.
fn are_two_axes(first: Str, second: Str) -> Bool {
  _ = axes.plan("i {first}, {second} k -> i k", [[2, 3], [4, 5]]) catch _ { return false }
  true
}

test "a name doesn't become two axes by how it was typed" {
  expect are_two_axes("폭", "높이")
  expect not are_two_axes("폭", "\u{1111}\u{1169}\u{11a8}")  // The same syllable, in three parts.
  expect not are_two_axes("\u{3a9}", "\u{2126}")             // Omega, and the sign for ohms.
  expect not are_two_axes("j", "j\u{3164}")                  // An invisible letter.
}
