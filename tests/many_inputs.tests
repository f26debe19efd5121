// Checks the quick search, which is for more than ten inputs.

import axes { Order, OverLimit }
import random
import /demo/grid { carry_out }
import ./helpers/calls { random_grids }
import ./helpers/cases { Case, random_network }

// The patterns of a chain of matrices from a0 on, and then of a vector at its end.
fn chain(length: Int) -> List<Text> {
  List.filled_by(length, at => "a{at} a{at + 1}") + ["a{length}"]
}

fn shapes_of(patterns: [Text], size: Int) -> List<List<Int>> {
  patterns.map(pattern => List.filled(pattern.words().count(), size))
}

test "a long chain is taken from the vector's end" {
  expression = "{chain(40).join(", ")} -> a0"
  plain = axes.plan(expression, shapes_of(chain(40), 100))
  cheapest = axes.plan(expression, plain.input_shapes, order: :cheapest)
  expect plain.cost == 39_010_000 and plain.peak == 10_000
  expect cheapest.cost == 400_000 and cheapest.peak == 10_000
}

test "so is a chain whose inputs are shuffled, or share a batch axis" {
  (length, size, is_batched) = (each(9, 10, 11, 300), each(2, 100), each(false, true))
  batch = if is_batched { "b " } else { "" }
  var patterns = chain(length).map(pattern => "{batch}{pattern}"), rng = random.new(0)
  rng.shuffle(edit patterns)
  plan =
    axes.plan("{patterns.join(", ")} -> {batch}a0", shapes_of(patterns, size), order: :cheapest)
  expect plan.cost == length * size.pow(if is_batched { 3 } else { 2 })
}

test "a quick search may find a plan when left to right is too large" {
  shapes = List.filled(12, List.filled(1, 1 << 32))
  expression = "a, b, c, d, e, f, a, b, c, d, e, f ->"
  expect axes.plan(expression, shapes) fails :too_large(_)
  expect axes.plan(expression, shapes, order: :cheapest).cost == (6 << 32) + 5
  expect axes.plan("{expression} a b", shapes, limit: 5, order: :cheapest) fails :too_large(_)
}

test "a quick search never costs more or loses a plan, and the limit that it asks for works" {
  set_time_limit(120s)

  sizes: List<Int> = each([1, 2, 2, 3, 5, 10], [0, 1, 1, 2, 2, 1 << 10, 1 << 21])
  var cheaper = 0
  for seed in 0..500 {
    case = random_network(u32(seed), 11 + seed % 6, 4 + seed % 19, sizes)
    shapes = case.shapes()
    free = case.plan(shapes, none, :cheapest) catch :too_large(_) {
      expect case.plan(shapes) fails :too_large(_)
      continue
    }

    var needed = -1
    _ = case.plan(shapes, -1, :cheapest) catch :over_limit(over) { needed = over.needed }
    expect needed <= free.peak and case.plan(shapes, needed, :cheapest).peak == needed
    just_under = OverLimit { limit: needed - 1, needed, may_need_less: true }
    expect case.plan(shapes, needed - 1, :cheapest) fails :over_limit(just_under)

    plain = case.plan(shapes) catch :too_large(_) { continue }
    limited = case.plan(shapes, plain.peak, :cheapest)
    expect free.cost <= limited.cost <= plain.cost and limited.peak <= plain.peak
    if limited.cost < plain.cost { cheaper += 1 }
  }

  expect cheaper > 50
}

test "with many inputs, both orders give the same elements" {
  set_time_limit(120s)

  var rng = random.new(0), reordered = 0
  for seed in 0..300 {
    case = random_network(u32(seed), 7 + seed % 8, 3 + seed % 11, [1, 2, 2, 2, 3])
    plain = case.plan(case.shapes())
    cheapest = case.plan(case.shapes(), order: :cheapest)
    grids = random_grids(case.shapes(), edit rng, 1, 8)
    expect (case.expression, carry_out(cheapest, grids))
      == (case.expression, carry_out(plain, grids))
    if cheapest.steps != plain.steps { reordered += 1 }
  }

  expect reordered > 250
}

// Eleven matrices from a0 to a11, whose even axes are 1,000 and odd ones are 2.
const matrices: List<Text> = List.filled_by(11, at => "a{at} a{at + 1}")

fn plan_matrices(patterns: [Text], output: Str, limit: Int?, order: Order) -> axes.Plan {
  shapes = patterns.map(pattern => pattern.words().map(name => {
    if (name[1..].to_int() else panic("it's numbered")) % 2 == 0 { 1_000 } else { 2 }
  }))

  axes.plan("{patterns.join(", ")} -> {output}", shapes, [], limit, order)
}

fn limit_message(order: Order) -> Text {
  _ = plan_matrices(matrices, "a0 a11", 2_000, order) catch error {
    expect error is :over_limit(over) and over.limit == 2_000 and over.needed == 1_000_000
    return "{error}"
  }

  "accepted"
}

test "a quick search's error for a limit says that another order may need less" {
  plain = "the limit on an array's elements is 2000, but a plan needs 1000000"
  expect limit_message(:left_to_right) == plain
  expect limit_message(:cheapest) == "{plain}; not every order was tried, and another may need less"
}

test "a quick search can miss by a lot, and reordering the inputs can help" {
  expect plan_matrices(matrices, "a0 a11", none, :cheapest).cost == 20_000_000

  // The best order takes the first matrix last.
  rest = plan_matrices(matrices[1..], "a1 a11", none, :cheapest)
  expect rest.cost + plan_matrices(["a0 a1", "a1 a11"], "a0 a11", none, :cheapest).cost == 24_032

  moved = plan_matrices(matrices[1..] + matrices[..1], "a0 a11", 2_000, :left_to_right)
  expect moved.cost == 40_000 and moved.peak == 2_000
}

test "a smaller limit suits no order of the inputs, unless the cheapest order's error says it may" {
  set_time_limit(120s)

  var rng = random.new(0), beaten = 0
  for seed in 0..300 {
    case = random_network(u32(seed), 8 + seed % 6, 8 + seed % 11, [2, 2, 3, 10, 30])
    _ = case.plan(case.shapes(), -1, :cheapest) catch error {
      :over_limit(over) = error else continue
      plain = "the limit on an array's elements is -1, but a plan needs {over.needed}"
      if least_peak_of_shuffles(case, edit rng) < over.needed {
        expect "{error}".contains("another may need less")
        beaten += 1
      }

      expect ("{error}" == plain) == (case.inputs.size <= 10)
    }
  }

  expect beaten >= 10
}

fn least_peak_of_shuffles(case: Case, edit rng: random.Rng) -> Int {
  var inputs = copy case.inputs, least = Int.max_value()
  for _ in 0..30 {
    rng.shuffle(edit inputs)
    patterns = inputs.map(input => case.expression[input.span.start..input.span.end])
    expression = "{patterns.join(", ")} -> {case.expression[case.output.span.start..]}"
    plan = axes.plan(expression, inputs.map(input => case.shape(input))) catch :too_large(_) {
      continue
    }

    least = min(least, plan.peak)
  }

  least
}
