fn written(pattern: Pattern) -> Text {
  items = pattern.items.map(item => {
    words = item.terms.map(term => match term.word {
      :name(name) => "{name}"
      :number(number) => "{number}"
      :ellipsis => "..."
    })

    if item.is_group { "({words.join(" ")})" } else { words.join(" ") }
  })

  items.join(" ")
}

fn tidied(text: Str) -> Text {
  expression = parse(text)
  "{expression.inputs.map(written).join(", ")} -> {written(expression.output)}"
}

// Returns the problem with an expression, and the text that it points to.
fn refusal(text: Str) -> Text {
  _ = parse(text) catch e {
    return match e {
      :syntax(problem, span) => "{problem.name} {text[span.start..span.end]}"
      else => "{e}"
    }
  }

  "accepted"
}

expect tidied("batch (h w) c -> batch c h w") == "batch (h w) c -> batch c h w"
expect tidied(" i\tj,j\nk->i(k) ") == "i j, j k -> i (k)"
expect tidied("b...->(...)b 02 ()") == "b ... -> (...) b 2 ()"
expect tidied("((a b) (c)) -> a") == "(a b c) -> a"
expect tidied("höhe _x1 幅 -> 幅") == "höhe _x1 幅 -> 幅"
expect tidied("2 2 -> 2") == "2 2 -> 2"
expect tidied(",->") == ",  -> "

expect refusal("") == "missing_arrow "
expect refusal("a b") == "missing_arrow "
expect refusal("a -> a -> a") == "second_arrow ->"
expect refusal("a b -> a, b") == "second_output ,"
expect refusal("(a b -> a") == "unclosed_group ("
expect refusal("(a, b) -> a") == "unclosed_group ("
expect refusal("a -> ((a)") == "unclosed_group ("
expect refusal("a) -> a") == "unopened_group )"
expect refusal("a → a") == "unexpected_character →"
expect refusal("a -1 -> a") == "unexpected_character -"
expect refusal("a .... -> a") == "unexpected_character ."
expect refusal("2h -> h") == "name_starts_with_digit 2h"
expect refusal("-> 9223372036854775807") == "accepted"
expect refusal("-> 9223372036854775808") == "number_too_large 9223372036854775808"
expect refusal("(... c) -> c") == "ellipsis_in_input_group (... c)"
expect refusal("a -> (a ...)") == "ellipsis_only_in_output (a ...)"

expect refusal("i i -> i") == "i is used twice in one array, at bytes 0 and 2"
expect refusal("i -> i (2 i)") == "i is used twice in one array, at bytes 5 and 10"
expect refusal("... a ... -> a") == "... is used twice in one array, at bytes 0 and 6"

test "an item and a pattern know where they were written" {
  expression = parse(" a (b c) -> a")
  expect expression.inputs[0].span == Span { start: 1, end: 8 }
  expect expression.inputs[0].items[1].span == Span { start: 3, end: 8 }
  expect expression.inputs[0].items[1].terms[1].span == Span { start: 6, end: 7 }
}

const pieces: List<Text> = ["a", "b", "é", "2", " ", "(", ")", ",", "->", "...", ".", "-", "→"]

test "any text is refused at a real place, or reads back the same" (picks: List<u8>) {
  text = picks.map(pick => pieces[Int(pick) % pieces.size]).join("") + each("", "->", "-> a")
  if refusal(text) == "accepted" { expect tidied(tidied(text)) == tidied(text) }
}
