// Plans expressions far larger than real ones. If any of these took quadratic time, it would
// take minutes and not about a second.

import axes

const count = 100_000

fn timed(title: Str, check: fn() -> Bool fails axes.Error) {
  start = Clock.monotonic()
  if not check() { panic("wrong answer for {title}") }
  Console.print("{title}: {(Clock.monotonic() - start).ms()} ms")
}

fn main() {
  names = List.filled_by(count, at => "a{at}")
  ones = List.filled(count, 1)

  timed("many axes, reversed", () => {
    plan = axes.plan("{names.join(" ")} -> {names.reversed().join(" ")}", [ones])
    plan.steps.size == 1 and plan.output_shape == ones
  })

  timed(
    "a long ellipsis",
    () => axes.plan("... a, ... -> (...)", [ones + [7], ones]).output_shape == [1],
  )

  timed("deep parentheses", () => {
    axes.plan("{"(".repeat(count)}a{")".repeat(count)} -> a", [[7]]).output_shape == [7]
  })

  timed("one wide group", () => {
    given = names[1..].map(name => (name[..], 1))
    axes.plan("({names.join(" ")}) -> a0", [[7]], given).output_shape == [7]
  })

  timed("a chain of inputs that's solved from its end", () => {
    links = List.filled_by(count - 1, at => "(a{at} a{at + 1})")
    shapes = links.map(_ => List.filled(1, 6))
    axes.plan("{links.join(", ")} -> a0", shapes, [(names[count - 1], 2)]).output_shape == [3]
  })

  timed("explaining a wide group", () => {
    expression = "({names.join(" ")}), {names.join(" ")} ->"
    _ = axes.plan(expression, [[7], ones]) catch e {
      return e is :group_mismatch(_) and e.explain(expression).ends_with("^")
    }

    false
  })

  numbers = List.filled_by(count, at => "{(at + 1) << 32}")
  timed("a different number in each input", () => {
    shapes = List.filled_by(count, at => List.filled(1, (at + 1) << 32))
    axes.plan("{numbers.join(", ")} -> 2", shapes).output_shape == [2]
  })

  timed("explaining a shared number after many others", () => {
    expression = "{numbers.join(", ")} -> {"2 ".repeat(count)}{numbers[0]}"
    _ = axes.plan(expression, []) catch e {
      return e is :shared_number(_, _, _) and e.explain(expression).ends_with("^")
    }

    false
  })

  timed("a name whose marks are out of order", () => {
    name = "a{"\u{301}\u{323}".repeat(count)}"
    axes.plan("{name} -> {name}", [[7]]).output_shape == [7]
  })

  timed("10,000 ordinary plans", () => {
    for batch in 0..10_000 {
      plan = axes.plan("batch (h w) c -> batch c h w", [[batch, 20, 3]], [("h", 4)])
      if plan.output_shape != [batch, 3, 4, 5] { return false }
    }

    true
  })
}
