// Compares plans with a model that tries every order. It calls nothing in the package.

import axes { Order, OverLimit, Plan }
import ./helpers/cases { Case, exact_product, random_case, random_network }

// A cost and a peak.
type Outcome = (i128, Int)

const small: List<Int> = [1, 2, 2, 3, 3, 5, 7, 10]
const extremes: List<Int> = [0, 0, 1, 2, 1 << 16, 1 << 31, 1 << 32, 1 << 32, Int.max_value()]

fn count(case: Case, array: [Int]) -> Int? { exact_product(array.map(axis => case.sizes[axis])) }

// The axes of an array that the output or one of the others has.
fn still_needed(case: Case, array: [Int], others: [List<Int>]) -> List<Int> {
  needed = others.flatten() + case.groups(case.output).flatten()
  array.filter(axis => needed.has(axis))
}

// The outcome of each order that the call may use, and that isn't too large.
fn outcomes(case: Case, order: Order) -> List<Outcome> {
  inputs = case.inputs.map(pattern => case.groups(pattern).flatten())
  summed = List.filled_by(
    inputs.size,
    at => still_needed(case, inputs[at], inputs[..at] + inputs[at + 1..]),
  )
  var peak = 0
  for array in inputs + summed + [case.groups(case.output).flatten()] {
    elements = count(case, array) else return []
    peak = max(peak, elements)
  }

  ways_to_finish(case, order, summed, (0, peak))
}

fn ways_to_finish(case: Case, order: Order, arrays: [List<Int>], so_far: Outcome) -> List<Outcome> {
  if arrays.size == 1 { return [so_far] }

  var found = List<Outcome>()
  for second in 1..(if order is :cheapest { arrays.size } else { 2 }) {
    for first in 0..second {
      others = arrays[..first] + arrays[first + 1..second] + arrays[second + 1..]
      both = Set.of(arrays[first] + arrays[second]).keys()
      kept = still_needed(case, both, others)
      elements = count(case, kept) else continue
      summed = count(case, both.filter(axis => not kept.has(axis))) else continue
      rows = count(case, both.filter(axis => not arrays[second].has(axis)))
      columns = count(case, both.filter(axis => not arrays[first].has(axis)))
      if kept != both and (rows is none or columns is none) { continue }

      next = (so_far.0 + i128(elements) * summed, max(so_far.1, elements))
      found += ways_to_finish(case, order, [kept] + others, next)
    }
  }

  found
}

// Works the figures out from nothing but the steps.
fn recounted(plan: Plan) -> Outcome {
  var shapes = copy plan.input_shapes, cost: i128 = 0
  for step in plan.steps {
    elements = i128(element_count(step.shape))
    before = shapes[step.array]
    if step.action is :multiply(_) { cost += elements }
    if step.action is :matmul(_) { cost += elements * before[before.size - 1] }
    shapes[step.array] = step.shape
  }

  counts =
    (plan.input_shapes + plan.steps.map(step => step.shape)).map(shape => element_count(shape))
  (cost, counts.max() else panic("a plan has an input"))
}

fn element_count(shape: [Int]) -> Int { exact_product(shape) else panic("{shape} is too large") }

// Checks the cheapest order with no limit, and with limits at and just below each order's peak.
// Returns what was notable about the case.
fn expect_best_order(case: Case) -> Set<Text> {
  allowed = outcomes(case, :cheapest).sorted()
  plain = case.plan(case.shapes()) catch :too_large(_) { return expect_rescue(case, allowed) }
  expect [(plain.cost, plain.peak)] == outcomes(case, :left_to_right)
  expect (plain.cost, plain.peak) == recounted(plain)

  var notes = Set<Text>()
  for plan in expect_best_plans(case, allowed) {
    if (plan.cost, plan.peak) == (plain.cost, plain.peak) {
      expect plan.steps == plain.steps
      if allowed.count(other => other == (plan.cost, plan.peak)) > 1 { notes.add("a tie") }
    }

    if plan.cost < plain.cost { notes.add("cheaper") }
    if plan.cost == plain.cost and plan.peak < plain.peak { notes.add("only smaller") }
    if plan.cost > allowed[0].0 { notes.add("dearer for a limit") }
  }

  notes
}

fn expect_rescue(case: Case, allowed: [Outcome]) -> Set<Text> {
  expect outcomes(case, :left_to_right).is_empty()
  if allowed.is_empty() {
    expect case.plan(case.shapes(), none, :cheapest) fails :too_large(_)
    expect case.plan(case.shapes(), -1, :cheapest) fails :too_large(_)
    return Set.of(["every order is too large"])
  }

  _ = expect_best_plans(case, allowed)
  Set.of(["left to right is too large"])
}

fn expect_best_plans(case: Case, allowed: [Outcome]) -> List<Plan> {
  peaks = Set.of(allowed.map(outcome => outcome.1)).keys().sorted()
  var limits: List<Int?> = [none], plans = List<Plan>()
  for peak in peaks { limits += [peak, peak - 1] }
  for limit in limits {
    most = limit else Int.max_value()
    best = allowed.first_where(outcome => outcome.1 <= most) else {
      over = OverLimit { limit: most, needed: peaks[0] }
      expect case.plan(case.shapes(), limit, :cheapest) fails :over_limit(over)
      continue
    }

    plan = case.plan(case.shapes(), limit, :cheapest)
    expect (case.expression, (plan.cost, plan.peak)) == (case.expression, best)
    expect recounted(plan) == best
    plans.push(plan)
  }

  plans
}

// Checks some random cases, and returns the notes that at least 10 of them had.
fn common_notes(case_count: Int, draw: fn(u32) -> Case) -> List<Text> {
  var seen = Map<Text, Int>()
  for seed in 0..case_count {
    for note in expect_best_order(draw(u32(seed))) { seen.increment(note) }
  }

  seen.filter((_, times) => times >= 10).keys().sorted()
}

test "under any limit, a plan has the least cost" {
  set_time_limit(120s)

  expect common_notes(3_000, seed => random_network(seed, 3 + Int(seed) % 3, 9, small))
    == ["a tie", "cheaper", "dearer for a limit"]
}

// An empty axis makes many orders cost the same.
test "of the orders with the least cost, a plan has the least peak" {
  set_time_limit(120s)

  notes =
    common_notes(2_000, seed => random_network(seed, 3 + Int(seed) % 3, 6, [0, 1, 2, 2, 3, 4]))
  expect notes.has("only smaller") and notes.has("a tie")
}

test "the best order is found for six inputs" {
  set_time_limit(120s)

  expect common_notes(40, seed => random_network(seed, 6, 10, small)).has("cheaper")
}

test "the best order is found with groups, numbers and ellipses" {
  set_time_limit(120s)

  notes = common_notes(600, seed => random_case(seed).with_every_size())
  expect notes.has("cheaper") and notes.has("a tie")
}

test "with huge and empty axes, a call is only too large if every order is" {
  set_time_limit(120s)

  notes = common_notes(4_000, seed => random_network(seed, 2 + Int(seed) % 4, 6, extremes))
  expect notes.has("every order is too large") and notes.has("left to right is too large")
}

// The model would take too long here. A search that missed some orders would miss different ones
// once the inputs were reversed.
test "with seven to ten inputs, the figures don't depend on which comes first" {
  set_time_limit(120s)

  for seed in 0..200 {
    case = random_network(u32(seed), 7 + seed % 4, 14, small)
    (inputs, output) = case.expression.cut('-')
    backward = "{inputs.split(',').list().reversed().join(",")} -{output else ""}"
    plan = case.plan(case.shapes(), order: :cheapest)
    expect recounted(axes.plan(backward, case.shapes().reversed(), order: :cheapest))
      == recounted(plan)
    expect case.plan(case.shapes(), order: :cheapest).steps == plan.steps
  }
}
