// Compares plans with what the notation means, on random expressions. The model here works from the
// axes that an expression was written from, and calls nothing in the package.

import axes { EllipsisUse, Span }
import random
import /demo/grid { Grid, carry_out }
import ./calls { random_grids }
import ./cases { Case, Pattern, is_name, names, product, random_case, underlined }

// Whether every size can be reached by splitting groups that have only one unknown.
fn is_solvable(case: Case) -> Bool {
  var known = Set.of(case.given + case.used().filter(axis => case.is_number(axis)))
  groups = case.inputs.flat_map(pattern => case.groups(pattern))
  for _ in case.sizes {
    for group in groups {
      [axis] = group.filter(axis => not known.has(axis)) else continue
      if group.all(other => other == axis or case.sizes[other] > 0) { known.add(axis) }
    }
  }

  case.used().all(axis => known.has(axis))
}

// For every choice of an index along each axis, adds the inputs' product to the output's element.
fn evaluate(case: Case, grids: [Grid]) -> Grid {
  shape = case.shape(case.output)
  used = case.used()
  inputs = case.inputs.map(pattern => case.groups(pattern).flatten())
  output = case.groups(case.output).flatten()
  var elements = List.filled(product(shape), 0), index = List.filled(case.sizes.size, 0)
  for choice in 0..product(used.map(axis => case.sizes[axis])) {
    var rest = choice
    for axis in used {
      index[axis] = rest % case.sizes[axis]
      rest /= case.sizes[axis]
    }

    var term = 1
    for at, grid in grids { term *= grid.elements[position(case, inputs[at], index)] }
    elements[position(case, output, index)] += term
  }

  Grid { shape, elements }
}

fn position(case: Case, order: [Int], index: [Int]) -> Int {
  var result = 0
  for axis in order { result = result * case.sizes[axis] + index[axis] }
  result
}

// Which of the notation's rarer forms a case has.
fn rare_forms(case: Case) -> List<Text> {
  var forms = List<Text>()
  numbers = case.used().filter(axis => case.is_number(axis)).map(axis => case.sizes[axis])
  if numbers.count(size => size == 2) > 1 { forms.push("equal numbers") }

  sums = case.inputs.any(input => has_number_above_one(case, input))
  repeats = has_number_above_one(case, case.output)
  if sums and not repeats { forms.push("a summed number") }
  if repeats and not sums { forms.push("a repeated number") }
  if sums and repeats { forms.push("a summed number and a repeated one") }

  if case.expression.contains("((") { forms.push("nested parentheses") }
  if case.inputs.any(input => 0 < input.missing < case.covered.size) {
    forms.push("an ellipsis with some of the longest's axes")
  }

  if case.inputs.any(input => 0 < input.missing and input.missing == case.covered.size) {
    forms.push("an ellipsis with none of the longest's axes")
  }

  if case.inputs.size > 3 { forms.push("{case.inputs.size} inputs") }
  forms
}

fn has_number_above_one(case: Case, pattern: Pattern) -> Bool {
  pattern.terms().any(term => case.is_number(term.axis) and case.sizes[term.axis] > 1)
}

test "a plan is found just when the sizes can be, and puts each element in its place" {
  set_time_limit(120s)

  var rng = random.new(0), planned = 0, reordered = 0
  var kinds = Set<Text>(), forms = Map<Text, Int>()
  for seed in 0..3_000 {
    case = random_case(u32(seed))
    if not is_solvable(case) {
      expect case.plan(case.shapes()) fails :ambiguous_split(_) | :missing_size(_, _)
      continue
    }

    plan = case.plan(case.shapes())
    named = case.used().filter(is_name)
    expect plan.sizes == Map.of(named, axis => (names[axis], case.sizes[axis]))

    // A sum of products of six large elements wouldn't fit in an Int.
    limit = if case.inputs.size <= 3 { 1_000 } else { 100 }
    grids = random_grids(case.shapes(), edit rng, 0, limit)
    expected = evaluate(case, grids)
    expect plan.output_shape == expected.shape
    expect (case.expression, carry_out(plan, grids)) == (case.expression, expected)

    cheapest = case.plan(case.shapes(), order: :cheapest)
    expect cheapest.sizes == plan.sizes and cheapest.output_shape == expected.shape
    if cheapest.steps != plan.steps {
      expect (case.expression, carry_out(cheapest, grids)) == (case.expression, expected)
      reordered += 1
    }

    if expected.elements.size > 1 {
      planned += 1
      for form in rare_forms(case) { forms.increment(form) }
    }

    for step in plan.steps { kinds.add("{step.action}".cut('(').0) }
  }

  // The cases have to be worth comparing.
  expect planned > 1_000 and reordered > 200 and kinds.size == 6
  expect forms.size == 10 and forms.all((_, count) => count >= 20)
}

// The error for a call that would need a repeat, though its expression asks for none.
fn unasked_repeat(case: Case) -> axes.Error? {
  if not case.only_rearranges() { return none }
  short = try case.inputs.find_where(input => {
    case.covered[..input.missing].any(axis => case.sizes[axis] != 1)
  })

  longest = try case.inputs.find_where(input => input.missing == 0)
  :unasked_repeat(ellipsis_use(case, short), ellipsis_use(case, longest))
}

fn ellipsis_use(case: Case, input: Size) -> EllipsisUse {
  pattern = case.inputs[input]
  item = pattern.items.first_where(item => item.is_ellipsis()) else panic("it has no ellipsis")
  EllipsisUse {
    input,
    sizes: case.covered_by(pattern).map(axis => case.sizes[axis]),
    span: item.span,
  }
}

test "a shorter ellipsis is refused just when it needs a repeat that wasn't asked for" {
  set_time_limit(120s)

  var rng = random.new(0), outcomes = Map<Text, Int>()
  for seed in 0..4_000 {
    case = random_case(u32(seed), are_arrays_alike: true).with_every_size()
    if case.inputs.all(input => input.missing == 0) { continue }

    if unasked_repeat(case) is some(error) {
      for order in axes.Order.all { expect case.plan(case.shapes(), -1, order) fails error }
      outcomes.increment("refused")
      continue
    }

    grids = random_grids(case.shapes(), edit rng, 0, 100)
    for order in axes.Order.all {
      plan = case.plan(case.shapes(), order: order)
      expect (case.expression, carry_out(plan, grids)) == (case.expression, evaluate(case, grids))
    }

    outcomes.increment(if case.only_rearranges() { "only lacks 1s" } else { "asked for" })
  }

  expect outcomes.size == 3 and outcomes.all((_, count) => count >= 50)
}

// Copies an input along the axes that its ellipsis lacks.
fn widened(case: Case, pattern: Pattern, grid: Grid) -> Grid {
  at = pattern.items.find_where(item => item.is_ellipsis()) else return grid
  missing = case.covered[..pattern.missing].map(axis => case.sizes[axis])
  (before, after) = (grid.shape[..at], grid.shape[at..])
  var elements = List<Int>()
  for block in 0..product(before) {
    elements += grid.elements[block * product(after)..][..product(after)].repeat(product(missing))
  }

  Grid { shape: before + missing + after, elements }
}

test "a shorter ellipsis gives what copying its input along the missing axes would" {
  set_time_limit(120s)

  var rng = random.new(0), compared = 0
  for seed in 0..6_000 {
    case = random_case(u32(seed)).with_every_size()
    if case.inputs.all(input => input.missing == 0) { continue }

    grids = random_grids(case.shapes(), edit rng, 0, 100)
    copies = List.filled_by(grids.size, input => widened(case, case.inputs[input], grids[input]))
    expected = carry_out(case.plan(copies.map(grid => grid.shape)), copies)
    for order in axes.Order.all {
      plan = case.plan(case.shapes(), order: order)
      expect (case.expression, carry_out(plan, grids)) == (case.expression, expected)
    }

    if expected.elements.any(element => element != 0) { compared += 1 }
  }

  expect compared > 300
}

// The leftmost number other than 1 that an earlier array also has, with its leftmost use and then
// its own place.
fn shared_number(case: Case) -> (Int, Span, Span)? {
  arrays = (case.inputs + [case.output]).map(pattern => {
    pattern.terms().filter(term => case.is_number(term.axis))
  })

  for at, terms in arrays {
    for second in terms {
      number = case.sizes[second.axis]
      earlier = arrays[..at].flatten().filter(term => case.sizes[term.axis] == number)
      if number != 1 and earlier is [first, ..] { return (number, first.span, second.span) }
    }
  }

  none
}

test "a number is refused just when two arrays share it, whatever the shapes" {
  var refused = Map<Int, Int>()
  for seed in 0..3_000 {
    case = random_case(u32(seed), may_share_numbers: true).with_every_size()
    (number, first, second) = shared_number(case) else {
      expect case.plan(case.shapes()).output_shape == case.shape(case.output)
      continue
    }

    error = axes.Error.shared_number(number, first, second)
    for shapes in [case.shapes(), [], case.shapes().map(shape => shape + [-1])] {
      _ = case.plan(shapes) catch found {
        expect found == error
        continue
      }

      panic("{case.expression} was accepted")
    }

    expect error.spans() == [first, second]
    expect error.explain(case.expression) == underlined("{error}", case.expression, [first, second])
    refused.increment(number)
  }

  expect refused.size == 3 and refused.all((_, count) => count >= 20)
}

test "after one size is changed, any plan still agrees with every input" (seed: u32, size: u8) {
  var case = random_case(seed), shapes = case.shapes(), rng = random.new(seed)
  input = rng.below(shapes.size)
  if shapes[input].is_empty() { return }
  changed = rng.below(shapes[input].size)
  shapes[input][changed] = Int(size) % 13

  plan = case.plan(shapes) catch _ { return }
  expect case.given.all(axis => plan.sizes[names[axis]] == case.sizes[axis])
  for axis, name in names {
    if plan.sizes.get(name) is some(found) { case.sizes[axis] = found }
  }

  if case.groups(case.inputs[input])[changed] is [axis] and case.covered.has(axis) {
    case.sizes[axis] = shapes[input][changed]
  }

  expect case.shapes() == shapes and case.shape(case.output) == plan.output_shape
}
