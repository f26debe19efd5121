// Compares plans with what the notation means, on random expressions. The model here works from the
// axes that an expression was written from, and calls nothing in the package.

import axes
import random
import /demo/grid { Grid, carry_out }

// Axes are positions in these lists. An array's pattern is a list of groups of them.
data Case {
  labels: List<Text>,
  sizes: List<Int>,
  inputs: List<List<List<Int>>>,
  output: List<List<Int>>,
  expression: Text,
  given: List<Int>,
}

// The first axes are named, the next is written as a number, and the rest are the ellipsis's.
const names: List<Text> = ["a", "b", "c", "d", "e"]
const number_axis = 5
const ellipsis = -1

fn random_case(seed: u32) -> Case {
  var rng = random.new(seed)
  sizes = List.filled_by(
    number_axis + 1 + rng.below(3),
    _ => [0, 1, 1, 2, 2, 2, 2, 2, 3, 3, 3, 3][rng.below(12)],
  )
  labels = names + ["{sizes[number_axis]}"]
  covered = List.filled_by(sizes.size - labels.size, at => labels.size + at)

  input_count = 1 + rng.below(3)
  has_number = rng.below(input_count + 2)
  var patterns = List<List<List<Int>>>(), texts = List<Text>(), has_ellipsis = false
  for array in 0..=input_count {
    is_output = array == input_count
    var terms = List.filled_by(names.size, axis => axis).filter(_ => rng.chance(0.55))
    if array == has_number { terms.push(number_axis) }
    if rng.chance(0.5) and (has_ellipsis or not is_output) {
      terms.push(ellipsis)
      has_ellipsis = true
    }

    rng.shuffle(edit terms)
    var groups = List<List<Int>>(), items = List<Text>()
    while not terms.is_empty() {
      var count = min([0, 1, 1, 1, 1, 2, 2, 3][rng.below(8)], terms.size)
      if not is_output and terms.last_items(count).has(ellipsis) { count = 1 }
      group = terms.split_off(terms.size - count)
      words = group.map(axis => if axis == ellipsis { "..." } else { labels[axis] }).join(" ")
      is_bare = count == 1 and ((group == [ellipsis] and not is_output) or rng.chance(0.8))
      items.push(if is_bare { words } else { "({words})" })
      if is_bare and group == [ellipsis] {
        for axis in covered { groups.push([axis]) }
      } else {
        groups.push(group.flat_map(axis => if axis == ellipsis { covered } else { [axis] }))
      }
    }

    patterns.push(groups)
    texts.push(items.join(" "))
  }

  used = patterns.flatten().flatten()
  output = patterns.remove(input_count)
  Case {
    labels,
    sizes,
    inputs: patterns,
    output,
    expression: "{texts[..input_count].join(", ")} -> {texts[input_count]}",
    given: used.sorted()
      .chunks_by(axis => axis)
      .map(run => run[0])
      .filter(axis => axis < names.size and rng.chance(0.6)),
  }
}

fn Case.shape(self, groups: [List<Int>]) -> List<Int> {
  groups.map(group => product(group.map(axis => @sizes[axis])))
}

fn Case.shapes(self) -> List<List<Int>> { @inputs.map(groups => @shape(groups)) }

fn Case.used(self) -> List<Int> {
  Set.of(@inputs.flatten().flatten() + @output.flatten()).keys()
}

fn Case.plan(self, shapes: [List<Int>]) -> axes.Plan {
  axes.plan(@expression, shapes, @given.map(axis => (@labels[axis][..], @sizes[axis])))
}

fn product(numbers: [Int]) -> Int {
  var result = 1
  for number in numbers { result *= number }
  result
}

// Whether every size can be reached by splitting groups that have only one unknown.
fn Case.is_solvable(self) -> Bool {
  var known = Set.of(@given + [number_axis])
  for _ in @sizes {
    for group in @inputs.flatten() {
      [axis] = group.filter(axis => not known.has(axis)) else continue
      if group.all(other => other == axis or @sizes[other] > 0) { known.add(axis) }
    }
  }

  @used().all(axis => known.has(axis))
}

// For every choice of an index along each axis, adds the inputs' product to the output's element.
fn Case.evaluate(self, grids: [Grid]) -> Grid {
  shape = @shape(@output)
  used = @used()
  var elements = List.filled(product(shape), 0)
  for choice in 0..product(used.map(axis => @sizes[axis])) {
    var index = List.filled(@sizes.size, 0), rest = choice
    for axis in used {
      index[axis] = rest % @sizes[axis]
      rest /= @sizes[axis]
    }

    factors = List.filled_by(grids.size, at => grids[at].elements[@position(@inputs[at], index)])
    elements[@position(@output, index)] += product(factors)
  }

  Grid { shape, elements }
}

fn Case.position(self, groups: [List<Int>], index: [Int]) -> Int {
  var position = 0
  for axis in groups.flatten() { position = position * @sizes[axis] + index[axis] }
  position
}

test "a plan is found just when the sizes can be, and puts each element in its place" {
  var rng = random.new(0), planned = 0, kinds = Set<Text>()
  for seed in 0..3_000 {
    case = random_case(u32(seed))
    if not case.is_solvable() {
      expect case.plan(case.shapes()) fails :ambiguous_split(_) | :missing_size(_, _)
      continue
    }

    plan = case.plan(case.shapes())
    named = case.used().filter(axis => axis < names.size)
    expect plan.sizes == Map.of(named, axis => (names[axis], case.sizes[axis]))

    grids = case.shapes().map(shape => {
      Grid { shape, elements: List.filled_by(product(shape), _ => rng.below(1_000)) }
    })

    expected = case.evaluate(grids)
    expect plan.output_shape == expected.shape
    expect (case.expression, carry_out(plan, grids)) == (case.expression, expected)

    if expected.elements.size > 1 { planned += 1 }
    for step in plan.steps { kinds.add("{step.action}".cut('(').0) }
  }

  // The cases have to be worth comparing.
  expect planned > 1_000 and kinds.size == 6
}

test "after one size is changed, any plan still agrees with every input" (seed: u32, size: u8) {
  var case = random_case(seed), shapes = case.shapes(), rng = random.new(seed)
  input = rng.below(shapes.size)
  if shapes[input].is_empty() { return }
  changed = rng.below(shapes[input].size)
  shapes[input][changed] = Int(size) % 13

  plan = case.plan(shapes) catch _ { return }
  expect case.given.all(axis => plan.sizes[names[axis]] == case.sizes[axis])
  for axis, name in names {
    if plan.sizes.get(name) is some(found) { case.sizes[axis] = found }
  }

  if case.inputs[input][changed] is [axis] and axis > number_axis {
    case.sizes[axis] = shapes[input][changed]
  }

  expect case.shapes() == shapes and case.shape(case.output) == plan.output_shape
}
