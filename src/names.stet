// Checks the given sizes' names against the expression's.

must only panic explicitly

import ./errors { Error, Span }
import ./meaning { has_name, mentions }
import ./syntax { Expression, Pattern }

// Refuses an output axis that has no size, and a size that has no axis. That's probably a
// misspelled name, and ignoring it would skip a check that the caller asked for.
pub fn check_names(expression: Expression, given: [(Str, Int)]) fails Error {
  claim succeeds or fails :unused_size(_) | :given_spelling(_, _) | :missing_size(_, _)
  claim if succeeds { names_match(expression, given) }

  var sized = Set<Text>()
  for pattern in expression.inputs {
    pattern.each_term(term => if term.word is :name(name) { sized.add(name) })
  }

  only_in_output = other_names(expression.output, sized)
  for (name, _) in given {
    invariant every each in sized {
      has_name(expression, each) and is_sized(each, expression, given)
    }

    if not sized.has(name) and not only_in_output.has(name) {
      span = syntax.find_any_spelling(name, expression) else fail :unused_size(name)
      fail :given_spelling(name, span)
    }

    sized.add(name)
  }

  for name, span in only_in_output {
    if not sized.has(name) { fail :missing_size(name, span) }
  }
}

// The pattern's names that aren't among these, with their places, from left to right.
fn other_names(pattern: Pattern, known: Set<Text>) -> Map<Text, Span> {
  claim every name, _ in result { mentions(pattern.items, :name(name)) }
  claim every item in pattern.items {
    every term in item.terms {
      if term.word is :name(name) { known.has(name) or result.has(name) }
    }
  }

  var others = Map<Text, Span>()
  pattern.each_term(term => {
    if term.word is :name(name) and not known.has(name) { others[name] = term.span }
  })

  others
}

// Whether every given name is in the expression, and every name in the output can get a size.
pub spec fn names_match(expression: Expression, given: [(Str, Int)]) -> Bool {
  (every (name, _) in given { has_name(expression, name) })
    and every item in expression.output.items {
      every term in item.terms {
        if term.word is :name(name) { is_sized(name, expression, given) }
      }
    }
}

spec fn is_sized(name: Text, expression: Expression, given: [(Str, Int)]) -> Bool {
  (any (other, _) in given { other == name })
    or any input in expression.inputs { mentions(input.items, :name(name)) }
}
