// What the notation means. This works from the axes that an expression was written from, and calls
// nothing in the package.

import /demo/grid { Grid }
import ./cases { Case, product }

// Whether every size can be reached by splitting groups that have only one unknown.
pub fn is_solvable(case: Case) -> Bool {
  var known = Set.of(case.given + case.used().filter(axis => case.is_number(axis)))
  groups = case.inputs.flat_map(pattern => case.groups(pattern))
  for _ in case.sizes {
    for group in groups {
      [axis] = group.filter(axis => not known.has(axis)) else continue
      if group.all(other => other == axis or case.sizes[other] > 0) { known.add(axis) }
    }
  }

  case.used().all(axis => known.has(axis))
}

// For every choice of an index along each axis, adds the inputs' product to the output's element.
pub fn evaluate(case: Case, grids: [Grid]) -> Grid {
  shape = case.shape(case.output)
  used = case.used()
  inputs = case.inputs.map(pattern => case.groups(pattern).flatten())
  output = case.groups(case.output).flatten()
  var elements = List.filled(product(shape), 0), index = List.filled(case.sizes.size, 0)
  for choice in 0..product(used.map(axis => case.sizes[axis])) {
    var rest = choice
    for axis in used {
      index[axis] = rest % case.sizes[axis]
      rest /= case.sizes[axis]
    }

    var term = 1
    for at, grid in grids { term *= grid.elements[position(case, inputs[at], index)] }
    elements[position(case, output, index)] += term
  }

  Grid { shape, elements }
}

fn position(case: Case, order: [Int], index: [Int]) -> Int {
  var result = 0
  for axis in order { result = result * case.sizes[axis] + index[axis] }
  result
}
