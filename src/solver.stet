// Finds every axis's size from a layout's equations.

must only panic explicitly

import ./errors { BadGroup, Error, Use }
import ./layout { Axis, Equation }
import ./shapes { element_count, product, split }

pub type Sizes = Map<Axis, Use>

// Whether the equation's axes all have sizes, and these multiply to its size.
pub spec fn satisfies(sizes: Sizes, equation: Equation) -> Bool {
  (every axis in equation.axes { sizes.has(axis) })
    and product(equation.axes.map(axis => sizes.get(axis)?.size else 1)) == equation.size
}

pub fn solve(equations: [Equation]) -> Sizes fails Error {
  // One size for each axis meets every use of it.
  claim if succeeds {
    every equation in equations { satisfies(result, equation) }
  }

  // Lone axes go first, so that a conflict between two of them isn't blamed on a group.
  ordered = equations.sorted_by(equation => equation.axes.size > 1)
  sizes = infer(ordered)
  for equation in ordered { check(equation, sizes) }

  // This comes last, since a group may only be short of sizes because of one of those errors.
  for equation in ordered {
    if unknown_axes(equation, sizes).size > 0 { fail :ambiguous_split(describe(equation, sizes)) }
  }

  sizes
}

// Solves each equation once it has only one unknown axis, and passes over those that don't work
// out.
fn infer(equations: [Equation]) -> Sizes {
  var waiting = Map<Axis, List<Size>>(), unknown_counts = List<Int>(), ready = Deque<Size>()
  for at, equation in equations {
    for axis in equation.axes { waiting.get_or_insert(axis, []).push(at) }
    unknown_counts.push(equation.axes.size)
    if equation.axes.size == 1 { ready.push_back(at) }
  }

  var sizes = Sizes()

  // Each equation becomes ready at most once.
  for _ in 0..equations.size {
    at = ready.pop_front() else break
    equation = equations.get(at) else panic("only equations are queued")
    [axis] = unknown_axes(equation, sizes) else continue
    :exactly(size) = split(equation.size, known_sizes(equation, sizes)) else continue
    sizes[axis] = Use { name: "{axis}", size, source: equation.source }

    for other in waiting.get(axis) else panic("this equation was waiting") {
      edit count = unknown_counts.get(other) else panic("only equations wait")
      count -= 1
      if count == 1 { ready.push_back(other) }
    }
  }

  sizes
}

// Fails if the sizes that are known can't meet the equation.
fn check(equation: Equation, sizes: Sizes) fails Error {
  claim if succeeds and equation.axes.all(axis => sizes.has(axis)) { satisfies(sizes, equation) }

  known = known_sizes(equation, sizes)
  unknown = unknown_axes(equation, sizes)
  if unknown.size == 1 and split(equation.size, known) is :impossible {
    fail :uneven_split(describe(equation, sizes))
  }

  if unknown.size > 0 or element_count(known) == equation.size { return }
  if equation.axes is [:name(name)] and sizes.get(:name(name)) is some(first) {
    fail :conflict(first, Use { name, size: equation.size, source: equation.source })
  }

  fail :group_mismatch(describe(equation, sizes))
}

// An unknown size counts as 1, which leaves the product of the others.
fn known_sizes(equation: Equation, sizes: Sizes) -> List<Int> {
  equation.axes.map(axis => sizes.get(axis)?.size else 1)
}

fn unknown_axes(equation: Equation, sizes: Sizes) -> List<Axis> {
  equation.axes.filter(axis => not sizes.has(axis))
}

fn describe(equation: Equation, sizes: Sizes) -> BadGroup {
  BadGroup {
    size: equation.size,
    source: equation.source,
    known: equation.axes.filter_map(axis => sizes.get(axis)),
    unknown: unknown_axes(equation, sizes).map(axis => "{axis}"),
  }
}
