// Finds every axis's size from a layout's equations.

must only panic explicitly

part solver_proofs

import ./errors { BadGroup, Error, Origin, Use }
import ./layout { Axis, Equation }
import ./meaning { from_end }
import ./shapes { element_count, is_shape, last_factor_is_forced, product, split }

// An axis's size, and the equation that gave it.
pub data Finding { size: Int, reason: read Equation } where size >= 0

// The axes are in the order that their sizes were found.
pub type Sizes = Map<Axis, Finding>

pub fn size_of(axis: Axis, sizes: Sizes) -> Int {
  sizes.get(axis)?.size else panic("every axis is in an equation")
}

// An unknown size counts as 1, which leaves a product of the others as it is.
pub spec fn size_or_one(axis: Axis, sizes: Sizes) -> Int { sizes.get(axis)?.size else 1 }

// The product of the sizes that are known for these axes.
spec fn known_product(axes: [Axis], sizes: Sizes) -> Int {
  product(axes.map(axis => size_or_one(axis, sizes)))
}

// Whether the equation's axes all have sizes, and these multiply to its size.
pub spec fn satisfies(sizes: Sizes, equation: Equation) -> Bool {
  (every axis in equation.axes { sizes.has(axis) })
    and known_product(equation.axes, sizes) == equation.size
}

// The shape of an array whose axes are these groups.
pub spec fn solved_shape(groups: [List<Axis>], sizes: Sizes) -> [Int] {
  groups.map(group => known_product(group, sizes))
}

// Whether each size came from an equation in which it was the only unknown, when they're found in
// the order that they're listed.
pub spec fn is_derived(found: [MapEntry<Axis, Finding>], equations: [Equation]) -> Bool {
  every at, entry in found {
    equations.has(entry.value.reason) and settles(entry.value.reason, entry.key, found[..at])
  }
}

// Whether the equation's other axes are all known. None of their sizes can be 0, or any size would
// do for this one.
pub spec fn settles(equation: Equation, axis: Axis, known: [MapEntry<Axis, Finding>]) -> Bool {
  equation.axes.count_of(axis) == 1 and every other in equation.axes {
    other == axis or any entry in known { entry.key == other and entry.value.size > 0 }
  }
}

// Whether some equation gives this size to the axis alone, at the place that the use points to.
pub spec fn is_stated(axis: Axis, use: Use, equations: [Equation]) -> Bool {
  any equation in equations {
    equation.axes == [axis] and equation.size == use.size and equation.source == use.source
  }
}

pub fn solve(equations: [Equation]) -> Sizes fails Error {
  // One size for each axis meets every use of it.
  claim if succeeds {
    every equation in equations { satisfies(result, equation) }
  }

  // No size is guessed: a group is only split when just one of its sizes is unknown.
  claim if succeeds { is_derived(result.entry_list(), equations) }

  claim succeeds
    or fails :conflict(_, _) | :group_mismatch(_) | :uneven_split(_) | :ambiguous_split(_)

  // A conflict points to two real uses of one name, which disagree.
  claim if fails :conflict(first, second) {
    first.name == second.name
      and first.size != second.size
      and is_stated(:name(first.name), first, equations)
      and is_stated(:name(second.name), second, equations)
  }

  // Sizes are only said to disagree when there are none that would do.
  claim if fails :conflict(_, _) | :group_mismatch(_) | :uneven_split(_) {
    is_unsolvable(equations)
  }

  // An error about a group shows enough of the equations to prove that.
  claim if fails :group_mismatch(group) | :uneven_split(group) { explains(group, equations) }

  sizes = infer(equations)

  // Lone axes go first, so that a conflict between two of them isn't blamed on a group.
  ordered = equations.sorted_by(equation => equation.axes.size > 1)
  for equation in ordered {
    proof traces_explain(equation, equations, sizes)
    check(equation, sizes)
  }

  // This comes last, since a group may only be short of sizes because of one of those errors.
  for equation in ordered {
    if unknown_axes(equation, sizes).size > 0 { fail :ambiguous_split(describe(equation, sizes)) }
  }

  sizes
}

pub spec fn are_names_of(named: Map<Text, Int>, sizes: Sizes) -> Bool {
  every name: Text { named.get(name) == sizes.get(:name(name))?.size }
}

pub fn named_sizes(sizes: Sizes) -> Map<Text, Int> {
  claim are_names_of(result, sizes)

  var named = Map<Text, Int>()
  for axis, found in sizes {
    invariant every name: Text {
      named.get(name) == if _rest.has(:name(name)) { none } else { sizes.get(:name(name))?.size }
    }

    if axis is :name(name) { named[name] = found.size }
  }

  named
}

// Solves each equation once it has only one unknown axis, and passes over those that don't work
// out.
fn infer(equations: [Equation]) -> Sizes {
  claim is_derived(result.entry_list(), equations)
  claim are_forced(result, equations)
  claim follow_from_reasons(result)

  // An axis that stands alone anywhere takes its size from such a place, and not from a group.
  claim every equation in equations {
    if equation.axes is [axis] and result.get(axis) is some(found) { found.reason.axes == [axis] }
  }

  var waiting = Map<Axis, List<Size>>(), unknown_counts = List<Int>(), ready = Deque<Size>()
  for at, equation in equations {
    invariant ready.size <= at
    invariant every lone in ready.items() { lone < at and equations[lone].axes.size == 1 }
    invariant every i in 0..at {
      if equations[i].axes.size == 1 { ready.items().has(i) }
    }

    for axis in equation.axes { waiting.get_or_insert(axis, []).push(at) }
    unknown_counts.push(equation.axes.size)
    if equation.axes.size == 1 { ready.push_back(at) }
  }

  var sizes = Sizes()
  spec lone = ready.items()

  // Each equation becomes ready at most once.
  for pass in 0..equations.size {
    invariant is_derived(sizes.entry_list(), equations)
    invariant are_forced(sizes, equations)
    invariant follow_from_reasons(sizes)
    invariant if pass <= lone.size {
      lone[pass..].is_prefix_of(ready.items())
        and every axis, found in sizes { found.reason.axes == [axis] }
    }

    invariant every i in 0..min(pass, lone.size) {
      axis = equations[lone[i]].axes[0]
      sizes.get(axis) is some(found) and found.reason.axes == [axis]
    }

    at = ready.pop_front() else break
    equation = equations.get(at) else panic("only equations are queued")
    [axis] = unknown_axes(equation, sizes) else continue
    :exactly(size) = split(equation.size, known_sizes(equation, sizes)) else continue

    // The division had one answer, so none of the known sizes is 0.
    prove product(known_sizes(equation, sizes)) != 0
    prove settles(equation, axis, sizes.entry_list())
    proof last_size_is_forced(equation, sizes, axis, size)
    spec before = sizes
    found = Finding { size, reason: equation }
    sizes[axis] = found
    proof new_size_has_reason(before, sizes, axis, found)
    prove is_derived(sizes.entry_list(), equations)

    spec queued = ready.items()
    for other in waiting.get(axis) else panic("this equation was waiting") {
      invariant queued.is_prefix_of(ready.items())

      edit count = unknown_counts.get(other) else panic("only equations wait")
      count -= 1
      if count == 1 { ready.push_back(other) }
    }
  }

  sizes
}

// Fails if the sizes that are known can't meet the equation.
fn check(equation: Equation, sizes: Sizes) fails Error {
  proved require follow_from_reasons(sizes)
  claim if fails :group_mismatch(group) | :uneven_split(group) {
    is_traced(group, equation, sizes) and equation.axes is not [:name(_)]
  }

  claim if succeeds and equation.axes.all(axis => sizes.has(axis)) { satisfies(sizes, equation) }
  claim if fails { contradicts(sizes, equation) }
  claim if fails :conflict(first, second) {
    equation.axes == [:name(second.name)]
      and sizes.get(:name(second.name)) is some(found)
      and first.name == second.name
      and first.size == found.size
      and first.source == found.reason.source
      and first.size != second.size
      and second.size == equation.size
      and second.source == equation.source
  }

  known = known_sizes(equation, sizes)
  unknown = unknown_axes(equation, sizes)
  if unknown.size == 1 and split(equation.size, known) is :impossible {
    proof uneven_split_contradicts(equation, sizes)
    fail :uneven_split(blame(equation, sizes))
  }

  if unknown.size > 0 or element_count(known) == equation.size { return }
  proof mismatch_contradicts(equation, sizes)
  if equation.axes is [:name(name)] and sizes.get(:name(name)) is some(first) {
    fail :conflict(first.use_of(:name(name)), Use {
      name,
      size: equation.size,
      source: equation.source,
    })
  }

  fail :group_mismatch(blame(equation, sizes))
}

fn known_sizes(equation: Equation, sizes: Sizes) -> List<Int> {
  claim is_shape(result) and product(result) == known_product(equation.axes, sizes)

  var known = List<Int>()
  for at, axis in equation.axes {
    invariant is_shape(known) and product(known) == known_product(equation.axes[..at], sizes)

    if sizes.get(axis) is some(found) { known.push(found.size) }
  }

  known
}

fn unknown_axes(equation: Equation, sizes: Sizes) -> List<Axis> {
  equation.axes.filter(axis => not sizes.has(axis))
}

fn Finding.use_of(self, axis: Axis) -> Use {
  Use { name: "{axis}", size: @size, source: @reason.source }
}

fn describe(equation: Equation, sizes: Sizes) -> BadGroup {
  BadGroup {
    size: equation.size,
    source: equation.source,
    known: equation.axes.filter_map(axis => sizes.get(axis).map(found => found.use_of(axis))),
    unknown: unknown_axes(equation, sizes).map(axis => "{axis}"),
  }
}

// Describes a group with all that its known sizes were worked out from. A size only rests on those
// that were found before it, so one pass back through them finds each just once.
fn blame(equation: Equation, sizes: Sizes) -> BadGroup {
  proved require follow_from_reasons(sizes)
  claim is_traced(result, equation, sizes)

  var needed = Set.of(equation.axes), origins = List<Origin>()
  for at, entry in reverse sizes.entry_list() {
    invariant are_from(origins, reasons_of(sizes))
    invariant every guess: Guess {
      if guess.meets_origins(origins, reasons_of(sizes))
          and guess.agrees_on_needed(needed, sizes.entry_list()[..at]) {
        guess.agrees_on(equation.axes, sizes)
      }
    }

    if not needed.has(entry.key) { continue }
    reason = entry.value.reason
    needed.extend(reason.axes)
    group_size = if reason.axes.size > 1 { some(reason.size) } else { none }
    origin = Origin { use: entry.value.use_of(entry.key), group_size }
    prove is_origin(origin, reason)
    proof reason_forces_size(reason, sizes, at)
    origins.push(origin)
  }

  BadGroup { ..describe(equation, sizes), origins }
}
