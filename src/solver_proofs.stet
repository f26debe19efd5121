// Why the solver only refuses equations that no sizes could meet.

part of solver

// Any sizes that someone might try for the names, and for the longest ellipsis's axes.
pub data Guess { named: Map<Text, Int>, covered: List<Int> }

pub spec fn axis_size(axis: Axis, sizes: Map<Text, Int>, covered: [Int]) -> Int {
  match axis {
    :name(name) => sizes.get(name) else 1
    :number(size, _) => size
    :ellipsis(index) => from_end(covered, index)
  }
}

pub spec fn Guess.size_of(self, axes: [Axis]) -> Int {
  product(axes.map(axis => axis_size(axis, @named, @covered)))
}

pub spec fn Guess.solves(self, equations: [Equation]) -> Bool {
  every equation in equations { @size_of(equation.axes) == equation.size }
}

spec fn Guess.agrees_with(self, sizes: Sizes) -> Bool {
  every axis, found in sizes { axis_size(axis, @named, @covered) == found.size }
}

spec fn Guess.agrees_on(self, axes: [Axis], sizes: Sizes) -> Bool {
  every axis in axes {
    if sizes.get(axis) is some(found) { axis_size(axis, @named, @covered) == found.size }
  }
}

pub spec fn is_unsolvable(equations: [Equation]) -> Bool {
  every guess: Guess { not guess.solves(equations) }
}

// Whether every solution of the equations has these sizes.
spec fn are_forced(sizes: Sizes, equations: [Equation]) -> Bool {
  every guess: Guess {
    if guess.solves(equations) { guess.agrees_with(sizes) }
  }
}

// Whether these sizes leave no way to meet the equation.
spec fn contradicts(sizes: Sizes, equation: Equation) -> Bool {
  every guess: Guess {
    if guess.agrees_on(equation.axes, sizes) { guess.size_of(equation.axes) != equation.size }
  }
}

// Whether the error only shows these equations, and no sizes could meet those that it shows.
pub spec fn explains(group: BadGroup, equations: [Equation]) -> Bool {
  are_from(group.origins, equations) and any blamed in equations {
    blamed.source == group.source
      and blamed.size == group.size
      and blamed.axes is not [:name(_)]
      and every guess: Guess {
        if guess.meets_origins(group.origins, equations) {
          guess.size_of(blamed.axes) != blamed.size
        }
      }
  }
}

// Whether the error is about this equation, and its origins are enough to fix the known sizes
// there.
spec fn is_traced(group: BadGroup, equation: Equation, sizes: Sizes) -> Bool {
  group.source == equation.source
    and group.size == equation.size
    and are_from(group.origins, reasons_of(sizes))
    and every guess: Guess {
      if guess.meets_origins(group.origins, reasons_of(sizes)) {
        guess.agrees_on(equation.axes, sizes)
      }
    }
}

proof fn traces_explain(equation: Equation, equations: [Equation], sizes: Sizes) {
  require equations.has(equation), is_derived(sizes.entry_list(), equations)
  claim every group: BadGroup {
    if is_traced(group, equation, sizes)
        and contradicts(sizes, equation)
        and equation.axes is not [:name(_)] {
      explains(group, equations)
    }
  }
}

spec fn are_from(origins: [Origin], equations: [Equation]) -> Bool {
  every origin in origins {
    any equation in equations { is_origin(origin, equation) }
  }
}

// Whether the origin has this equation's place and size. Given sizes differ only in their names.
pub spec fn is_origin(origin: Origin, equation: Equation) -> Bool {
  origin.use.source == equation.source
    and (origin.group_size else origin.use.size) == equation.size
    and if equation.axes is [:name(name)] { origin.use.name == name }
}

pub spec fn Guess.meets_origins(self, origins: [Origin], equations: [Equation]) -> Bool {
  every equation in equations {
    if origins.any(origin => is_origin(origin, equation)) {
      @size_of(equation.axes) == equation.size
    }
  }
}

spec fn Guess.agrees_on_needed(self, needed: Set<Axis>, found: [MapEntry<Axis, Finding>]) -> Bool {
  every entry in found {
    if needed.has(entry.key) { axis_size(entry.key, @named, @covered) == entry.value.size }
  }
}

spec fn reasons_of(sizes: Sizes) -> [Equation] {
  sizes.entry_list().map(entry => entry.value.reason)
}

// Whether each size meets its reason, which settled it from the sizes before it.
spec fn follow_from_reasons(sizes: Sizes) -> Bool {
  every at, entry in sizes.entry_list() {
    settles(entry.value.reason, entry.key, sizes.entry_list()[..at])
      and satisfies(sizes, entry.value.reason)
  }
}

proof fn new_size_has_reason(before: Sizes, after: Sizes, axis: Axis, found: Finding) {
  require follow_from_reasons(before), settles(found.reason, axis, before.entry_list())
  require found.reason.axes.filter(each => not before.has(each)) == [axis]
  require known_product(found.reason.axes, before) * found.size == found.reason.size
  require after.entry_list() == before.entry_list() + [MapEntry { key: axis, value: found }]
  require every other: Axis {
    after.get(other) == if other == axis { some(found) } else { before.get(other) }
  }

  claim follow_from_reasons(after)

  prove every entry in before.entry_list() { satisfies(after, entry.value.reason) } by {
    prove entry.value.reason.axes.map(each => size_or_one(each, after))
      == entry.value.reason.axes.map(each => size_or_one(each, before))
  }

  product_with_new_size(found.reason.axes, before, after, axis, found)
}

proof fn product_with_new_size(
  axes: [Axis],
  before: Sizes,
  after: Sizes,
  axis: Axis,
  found: Finding,
) {
  require not before.has(axis), axes.count_of(axis) <= 1
  require every other: Axis {
    after.get(other) == if other == axis { some(found) } else { before.get(other) }
  }

  claim known_product(axes, after)
    == known_product(axes, before) * if axes.has(axis) { found.size } else { 1 }

  if not axes.is_empty() {
    product_with_new_size(axes[..axes.size - 1], before, after, axis, found)
  }
}

proof fn reason_forces_size(reason: Equation, sizes: Sizes, at: Int) {
  require 0 <= at < sizes.size, satisfies(sizes, reason)
  require settles(reason, sizes.entry_list()[at].key, sizes.entry_list()[..at])
  claim every guess: Guess {
    if guess.size_of(reason.axes) == reason.size and every entry in sizes.entry_list()[..at] {
      if reason.axes.has(entry.key) {
        axis_size(entry.key, guess.named, guess.covered) == entry.value.size
      }
    } {
      axis_size(sizes.entry_list()[at].key, guess.named, guess.covered)
        == sizes.entry_list()[at].value.size
    }
  } by {
    settled_size_is_forced(reason, sizes, at, axis => axis_size(axis, guess.named, guess.covered))
  }
}

// Any sizes that meet an equation, and agree on its other axes, agree on the one that it settled.
pub proof fn settled_size_is_forced(
  equation: Equation,
  sizes: Sizes,
  at: Int,
  size_for: fn(Axis) -> Int,
) {
  spec found = sizes.entry_list()

  require 0 <= at < found.size, settles(equation, found[at].key, found[..at])
  require satisfies(sizes, equation), product(equation.axes.map(size_for)) == equation.size
  require every entry in found[..at] {
    if equation.axes.has(entry.key) { size_for(entry.key) == entry.value.size }
  }

  claim size_for(found[at].key) == found[at].value.size

  place = equation.axes.find(found[at].key) else return
  last_factor_is_forced(
    equation.axes.map(axis => size_or_one(axis, sizes)),
    equation.axes.map(size_for),
    place,
  )
}

proof fn uneven_split_contradicts(equation: Equation, sizes: Sizes) {
  spec known = known_product(equation.axes, sizes)

  require every size: Int { known * size != equation.size }
  require equation.axes.filter(axis => not sizes.has(axis)).size == 1

  claim contradicts(sizes, equation)

  unknown = equation.axes.filter(axis => not sizes.has(axis))
  prove every guess: Guess {
    if guess.agrees_on(equation.axes, sizes) { guess.size_of(equation.axes) != equation.size }
  } by {
    known_times_unknown(equation.axes, sizes, guess)
    prove guess.size_of(unknown) == axis_size(unknown[0], guess.named, guess.covered)
  }
}

proof fn mismatch_contradicts(equation: Equation, sizes: Sizes) {
  require equation.axes.filter(axis => not sizes.has(axis)).is_empty()
  require known_product(equation.axes, sizes) != equation.size
  claim contradicts(sizes, equation)
}

proof fn last_size_is_forced(equation: Equation, sizes: Sizes, axis: Axis, size: Int) {
  spec known = known_product(equation.axes, sizes)

  require equation.axes.filter(each => not sizes.has(each)) == [axis]
  require known != 0, known * size == equation.size

  claim every guess: Guess {
    if guess.agrees_with(sizes) and guess.size_of(equation.axes) == equation.size {
      axis_size(axis, guess.named, guess.covered) == size
    }
  }

  unknown_axes_make_up_the_rest(equation, sizes)
}

proof fn unknown_axes_make_up_the_rest(equation: Equation, sizes: Sizes) {
  claim every guess: Guess {
    if guess.agrees_on(equation.axes, sizes) {
      guess.size_of(equation.axes)
        == known_product(equation.axes, sizes)
          * guess.size_of(equation.axes.filter(axis => not sizes.has(axis)))
    }
  } by {
    known_times_unknown(equation.axes, sizes, guess)
  }
}

proof fn known_times_unknown(axes: [Axis], sizes: Sizes, guess: Guess) {
  require guess.agrees_on(axes, sizes)
  claim guess.size_of(axes)
    == known_product(axes, sizes) * guess.size_of(axes.filter(axis => not sizes.has(axis)))

  last = axes.last() else return
  before = axes[..axes.size - 1]
  known_times_unknown(before, sizes, guess)
  size = axis_size(last, guess.named, guess.covered)
  unknown = before.filter(axis => not sizes.has(axis))
  prove guess.size_of(axes) == guess.size_of(before) * size
  prove known_product(axes, sizes) == known_product(before, sizes) * size_or_one(last, sizes)
  if sizes.has(last) {
    prove axes.filter(axis => not sizes.has(axis)) == unknown
    prove sizes.get(last)?.size == size
  } else {
    prove axes.filter(axis => not sizes.has(axis)) == unknown + [last]
    prove guess.size_of(unknown + [last]) == guess.size_of(unknown) * size
  }
}
