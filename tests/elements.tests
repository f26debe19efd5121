// Carries out the plans for random expressions, and compares their elements with the model's.

import random
import /demo/grid { carry_out }
import ./helpers/calls { random_grids }
import ./helpers/cases { Case, Pattern, is_name, names, random_case }
import ./helpers/model { evaluate, is_solvable }

// Which of the notation's rarer forms a case has.
fn rare_forms(case: Case) -> List<Text> {
  var forms = List<Text>()
  numbers = case.used().filter(axis => case.is_number(axis)).map(axis => case.sizes[axis])
  if numbers.count(size => size == 2) > 1 { forms.push("equal numbers") }

  sums = case.inputs.any(input => has_number_above_one(case, input))
  repeats = has_number_above_one(case, case.output)
  if sums and not repeats { forms.push("a summed number") }
  if repeats and not sums { forms.push("a repeated number") }
  if sums and repeats { forms.push("a summed number and a repeated one") }

  if case.expression.contains("((") { forms.push("nested parentheses") }
  if case.inputs.any(input => 0 < input.missing < case.covered.size) {
    forms.push("an ellipsis with some of the longest's axes")
  }

  if case.inputs.any(input => 0 < input.missing and input.missing == case.covered.size) {
    forms.push("an ellipsis with none of the longest's axes")
  }

  if case.inputs.size > 3 { forms.push("{case.inputs.size} inputs") }
  forms
}

fn has_number_above_one(case: Case, pattern: Pattern) -> Bool {
  pattern.terms().any(term => case.is_number(term.axis) and case.sizes[term.axis] > 1)
}

test "a plan is found just when the sizes can be, and puts each element in its place" {
  set_time_limit(120s)

  var rng = random.new(0), planned = 0, reordered = 0
  var kinds = Set<Text>(), forms = Map<Text, Int>()
  for seed in 0..3_000 {
    case = random_case(u32(seed))
    if not is_solvable(case) {
      expect case.plan(case.shapes()) fails :ambiguous_split(_) | :missing_size(_, _)
      continue
    }

    plan = case.plan(case.shapes())
    named = case.used().filter(is_name)
    expect plan.sizes == Map.of(named, axis => (names[axis], case.sizes[axis]))

    // A sum of products of six large elements wouldn't fit in an Int.
    limit = if case.inputs.size <= 3 { 1_000 } else { 100 }
    grids = random_grids(case.shapes(), edit rng, 0, limit)
    expected = evaluate(case, grids)
    expect plan.output_shape == expected.shape
    expect (case.expression, carry_out(plan, grids)) == (case.expression, expected)

    cheapest = case.plan(case.shapes(), order: :cheapest)
    expect cheapest.sizes == plan.sizes and cheapest.output_shape == expected.shape
    if cheapest.steps != plan.steps {
      expect (case.expression, carry_out(cheapest, grids)) == (case.expression, expected)
      reordered += 1
    }

    if expected.elements.size > 1 {
      planned += 1
      for form in rare_forms(case) { forms.increment(form) }
    }

    for step in plan.steps { kinds.add("{step.action}".cut('(').0) }
  }

  // The cases have to be worth comparing.
  expect planned > 1_000 and reordered > 200 and kinds.size == 6
  expect forms.size == 10 and forms.all((_, count) => count >= 20)
}
