// Plans expressions far larger than real ones. If any of these took quadratic time, it would
// take minutes and not about a second.

import axes { Order, Span }

const count = 100_000

fn timed(title: Str, check: fn() -> Bool fails axes.Error) {
  start = Clock.monotonic()
  if not check() { panic("wrong answer for {title}") }
  Console.print("{title}: {(Clock.monotonic() - start).ms()} ms")
}

fn main() {
  for order in Order.all {
    Console.print("In the order {order.name}")
    plan_in(order)
  }

  Console.print("Hard searches")
  search_few_inputs()
  search_many_inputs()
}

fn plan_in(order: Order) {
  names = List.filled_by(count, at => "a{at}")
  ones = List.filled(count, 1)

  timed("many axes, reversed", () => {
    plan = axes.plan("{names.join(" ")} -> {names.reversed().join(" ")}", [ones], order: order)
    plan.steps.size == 1 and plan.output_shape == ones
  })

  timed(
    "a long ellipsis",
    () => axes.plan("... a, ... -> (...)", [ones + [7], ones], order: order).output_shape == [1],
  )

  ellipses = "{"..., ".repeat(count)}... -> ..."
  short = List.filled(count - 1, List.filled(1, 1))
  timed("many short ellipses, and then a long one", () => {
    axes.plan(ellipses, short + [[], ones], order: order).output_shape == ones
  })

  timed("a long ellipsis, many short ones, and one that disagrees", () => {
    _ = axes.plan(ellipses, [ones] + short + [[2] + ones[1..]], order: order) catch e {
      return e is :ellipsis_conflict(first, second) and first.input == 0 and second.input == count
    }

    false
  })

  timed("a long ellipsis, and many short ones of which the last needs a repeat", () => {
    _ = axes.plan(
      ellipses,
      [ones + [2]] + short.map(_ => List.filled(1, 2)) + [[]],
      order: order,
    ) catch e {
      return e is :unasked_repeat(lacking, _) and lacking.input == count
    }

    false
  })

  timed("deep parentheses", () => {
    axes.plan("{"(".repeat(count)}a{")".repeat(count)} -> a", [[7]], order: order).output_shape
      == [7]
  })

  timed("one wide group", () => {
    given = names[1..].map(name => (name[..], 1))
    axes.plan("({names.join(" ")}) -> a0", [[7]], given, order: order).output_shape == [7]
  })

  timed("a chain of inputs that's solved from its end", () => {
    links = List.filled_by(count - 1, at => "(a{at} a{at + 1})")
    shapes = links.map(_ => List.filled(1, 6))
    axes.plan(
      "{links.join(", ")} -> a0",
      shapes,
      [(names[count - 1], 2)],
      order: order,
    ).output_shape == [3]
  })

  timed("explaining a wide group", () => {
    expression = "({names.join(" ")}), {names.join(" ")} ->"
    _ = axes.plan(expression, [[7], ones], order: order) catch e {
      return e is :group_mismatch(_) and e.explain(expression).ends_with("^")
    }

    false
  })

  timed("explaining a chain of groups back to its start", () => {
    links = List.filled_by(count, at => "(a{at} a{at + 1})")
    expression = "a0, {links.join(", ")} ->"
    shapes = List.filled(count - 1, List.filled(1, 4))
    _ = axes.plan(expression, [[2]] + shapes + [[5]], order: order) catch e {
      return e is :uneven_split(_)
        and e.spans().has(Span { start: 0, end: 2 })
        and e.explain(expression).size < 10 * expression.size
    }

    false
  })

  timed("explaining many sizes that rest on one wide group", () => {
    others = List.filled_by(count, at => "b{at}")
    pairs = others.map(other => "(x {other})")
    expression = "(x {names.join(" ")}), {pairs.join(", ")}, ({others.join(" ")}) ->"
    shapes = List.filled(count + 1, List.filled(1, 1)) + [[2]]
    _ = axes.plan(expression, shapes, names.map(name => (name[..], 1)), order: order) catch e {
      return e is :group_mismatch(_) and e.explain(expression).size < 10 * expression.size
    }

    false
  })

  numbers = List.filled_by(count, at => "{(at + 1) << 32}")
  timed("a different number in each input", () => {
    shapes = List.filled_by(count, at => List.filled(1, (at + 1) << 32))
    axes.plan("{numbers.join(", ")} -> 2", shapes, order: order).output_shape == [2]
  })

  timed("explaining a shared number after many others", () => {
    expression = "{numbers.join(", ")} -> {"2 ".repeat(count)}{numbers[0]}"
    _ = axes.plan(expression, [], order: order) catch e {
      return e is :shared_number(_, _, _) and e.explain(expression).ends_with("^")
    }

    false
  })

  timed("a name whose marks are out of order", () => {
    name = "a{"\u{301}\u{323}".repeat(count)}"
    axes.plan("{name} -> {name}", [[7]], order: order).output_shape == [7]
  })

  timed("a given name in its other spelling, after many others", () => {
    expression = "{names.join(" ")} -> {"\u{e9}".repeat(count)}"
    _ = axes.plan(expression, [ones], [("e\u{301}".repeat(count), 2)], order: order) catch e {
      return e is :given_spelling(_, span) and span.end == expression.size
    }

    false
  })

  timed("10,000 ordinary plans", () => {
    for batch in 0..10_000 {
      plan = axes.plan("batch (h w) c -> batch c h w", [[batch, 20, 3]], [("h", 4)], order: order)
      if plan.output_shape != [batch, 3, 4, 5] { return false }
    }

    true
  })
}

// Every axis has the same size, except that z is empty.
fn cheapest(inputs: [Text], output: Str, size: Int) -> axes.Plan fails axes.Error {
  shapes = inputs.map(input => input.words().map(name => if name == "z" { 0 } else { size }))
  axes.plan("{inputs.join(", ")} -> {output}", shapes, order: :cheapest)
}

fn chain(length: Int, batch: Str = "") -> List<Text> {
  List.filled_by(length, at => "{batch} a{at} a{at + 1}") + ["{batch} a{length}"]
}

fn search_few_inputs() {
  timed("100 searches of ten inputs", () => {
    for size in 1..=100 {
      if cheapest(chain(9), "a0", size).cost != 9 * size * size { return false }
    }

    true
  })

  timed("ten inputs, with axes in every set of them", () => {
    var arrays: List<Text> = List.filled(11, "")
    for axis in 0..count {
      if axis % 1_024 == 0 { continue }
      for array in 0..11 {
        if (axis >> array) % 2 == 1 { arrays[array].add(" a{axis}") }
      }
    }

    cheapest(arrays[..10], arrays[10], 1).cost == 9
  })
}

fn search_many_inputs() {
  timed("a chain and a vector", () => cheapest(chain(count), "a0", 100).cost == count * 10_000)
  timed(
    "a chain with a batch axis",
    () => cheapest(chain(count, "b"), "b a0", 10).cost == count * 1_000,
  )
  timed(
    "one axis in every input",
    () => cheapest(List.filled(count, "a"), "", 7).cost == (count - 1) * 7,
  )

  // It would cost nothing to multiply each input into the wide one, but take 10 billion sizes to
  // say.
  wide = "z {List.filled_by(count, at => "a{at}").join(" ")}"
  for narrow in ["", "b"] {
    timed("many inputs like \"{narrow}\", and one that's wide and empty", () => {
      cheapest(List.filled(count, "{narrow}") + ["{narrow} {wide}"], wide, 1).cost < count
    })
  }
}
