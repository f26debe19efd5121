// Refuses an ellipsis that's too short for an expression that asks for no sum or repeat. Its input
// has probably lost an axis by mistake.

must only panic explicitly

import ./errors { Error }
import ./meaning {
  are_lined_up, is_first_repeat, is_within, mentions, needs_repeat, only_rearranges,
}
import ./ranks { Ellipses, are_ellipses_of, covered_count }
import ./syntax { Expression, Pattern, Word }

pub fn check_repeats(expression: Expression, shapes: [List<Int>], ellipses: Ellipses) fails Error {
  proved require are_ellipses_of(ellipses, expression.inputs, shapes),
    are_lined_up(expression.inputs, shapes)
  claim succeeds or fails :unasked_repeat(_, _)
  claim if succeeds { has_no_unasked_repeat(expression, shapes) }
  claim if fails :unasked_repeat(short, longest) {
    only_rearranges(expression) and is_first_repeat(short, longest, expression.inputs, shapes)
  }

  longest = ellipses.longest else return

  // A reshape can add the axes of size 1 at the front.
  leading_ones = longest.sizes.find_where(size => size != 1) else return
  least_rank = longest.sizes.size - leading_ones
  short = ellipses.uses.first_where(use => covered_count(use) < least_rank) else return
  if asks_for_sum_or_repeat(expression) { return }

  fail :unasked_repeat(short else panic("every array has an ellipsis"), longest)
}

// A number is an axis that no other array has.
fn asks_for_sum_or_repeat(expression: Expression) -> Bool {
  claim result == (not only_rearranges(expression))

  in_output = axis_words(expression.output)
  for input in expression.inputs {
    in_input = axis_words(input)
    prove is_within(input.items, expression.output.items)
      == every word in in_input { word is not :number(_) and in_output.has(word) }
    prove is_within(expression.output.items, input.items)
      == every word in in_output { word is not :number(_) and in_input.has(word) }
    if in_input != in_output or in_input.any(word => word is :number(_)) { return true }
  }

  false
}

// Every word but 1, which stands for no axis.
fn axis_words(pattern: Pattern) -> Set<Word> {
  claim every word in result { word != :number(1) and mentions(pattern.items, word) }

  claim every item in pattern.items {
    every term in item.terms { term.word == :number(1) or result.has(term.word) }
  }

  var words = Set<Word>()
  pattern.each_term(term => if term.word is not :number(1) { words.add(term.word) })
  words
}

pub spec fn has_no_unasked_repeat(expression: Expression, shapes: [List<Int>]) -> Bool {
  not only_rearranges(expression) or every input in 0..expression.inputs.size {
    not needs_repeat(input, expression.inputs, shapes)
  }
}
