// Refuses a number that two arrays share. Each number is an axis of its own, so `h w 3 -> 3 h w`
// would look like a transpose, but sum the channels and repeat the total.

must only panic explicitly

import ./errors { Error, Span }
import ./meaning { has_number_at, have_same_number, is_in_two_arrays, mentions, shares_a_number }
import ./syntax { Expression, Pattern }

pub fn check_unshared(expression: Expression) fails Error {
  claim fails == shares_a_number(expression)
  claim succeeds
    or (fails :shared_number(number, first, second)
      and number != 1
      and is_in_two_arrays(number, first, second, expression))

  var first_uses = Map<Int, Span>()
  for at, input in expression.inputs {
    invariant every number, span in first_uses {
      any earlier in expression.inputs[..at] { has_number_at(earlier, number, span) }
    }

    invariant every earlier in expression.inputs[..at] { has_numbers_of(first_uses, earlier) }
    invariant every index, done in expression.inputs[..at] {
      every earlier in expression.inputs[..index] { not have_same_number(done, earlier) }
    }

    check_against(first_uses, input)
    add_first_uses(edit first_uses, input)
  }

  check_against(first_uses, expression.output)
}

fn check_against(first_uses: Map<Int, Span>, pattern: Pattern) fails Error {
  claim every earlier: Pattern {
    if succeeds and has_numbers_of(first_uses, earlier) { not have_same_number(pattern, earlier) }
  }

  pattern.each_term(term => {
    if term.word is :number(number) and number != 1 and first_uses.get(number) is some(first) {
      fail Error.shared_number(number, first, term.span)
    }
  })
}

fn add_first_uses(edit first_uses: Map<Int, Span>, pattern: Pattern) {
  pattern.each_term(term => {
    if term.word is :number(number) and not first_uses.has(number) {
      first_uses[number] = term.span
    }
  })
}

spec fn has_numbers_of(first_uses: Map<Int, Span>, pattern: Pattern) -> Bool {
  every item in pattern.items {
    every term in item.terms {
      if term.word is :number(number) { first_uses.has(number) }
    }
  }
}
