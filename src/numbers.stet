// Refuses a number that two arrays share. Each number is an axis of its own, so `h w 3 -> 3 h w`
// would look like a transpose, but sum the channels and repeat the total.

must only panic explicitly

import ./errors { Error, Span }
import ./syntax { Expression, Pattern }

pub fn check_unshared(expression: Expression) fails Error {
  var first_uses = Map<Int, Span>()
  for input in expression.inputs {
    check_against(first_uses, input)
    add_first_uses(edit first_uses, input)
  }

  check_against(first_uses, expression.output)
}

fn check_against(first_uses: Map<Int, Span>, pattern: Pattern) fails Error {
  for item in pattern.items {
    for term in item.terms {
      if term.word is :number(number) and number != 1 and first_uses.get(number) is some(first) {
        fail :shared_number(number, first, term.span)
      }
    }
  }
}

fn add_first_uses(edit first_uses: Map<Int, Span>, pattern: Pattern) {
  for item in pattern.items {
    for term in item.terms {
      if term.word is :number(number) and not first_uses.has(number) {
        first_uses[number] = term.span
      }
    }
  }
}
