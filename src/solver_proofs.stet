// Why the solver only refuses equations that no sizes could meet.

part of solver

// Any sizes that someone might try for the names, and for the longest ellipsis's axes.
pub data Guess { named: Map<Text, Int>, covered: List<Int> }

pub spec fn axis_size(axis: Axis, sizes: Map<Text, Int>, covered: [Int]) -> Int {
  match axis {
    :name(name) => sizes.get(name) else 1
    :number(size, _) => size
    :ellipsis(index) => from_end(covered, index)
  }
}

pub spec fn Guess.size_of(self, axes: [Axis]) -> Int {
  product(axes.map(axis => axis_size(axis, @named, @covered)))
}

pub spec fn Guess.solves(self, equations: [Equation]) -> Bool {
  every equation in equations { @size_of(equation.axes) == equation.size }
}

spec fn Guess.agrees_with(self, sizes: Sizes) -> Bool {
  every axis, use in sizes { axis_size(axis, @named, @covered) == use.size }
}

pub spec fn is_unsolvable(equations: [Equation]) -> Bool {
  every guess: Guess { not guess.solves(equations) }
}

// Whether every solution of the equations has these sizes.
spec fn are_forced(sizes: Sizes, equations: [Equation]) -> Bool {
  every guess: Guess {
    if guess.solves(equations) { guess.agrees_with(sizes) }
  }
}

// Whether these sizes leave no way to meet the equation.
spec fn contradicts(sizes: Sizes, equation: Equation) -> Bool {
  every guess: Guess {
    if guess.agrees_with(sizes) { guess.size_of(equation.axes) != equation.size }
  }
}

proof fn last_size_is_forced(equation: Equation, sizes: Sizes, axis: Axis, size: Int) {
  spec known = product(equation.axes.map(each => sizes.get(each)?.size else 1))

  require equation.axes.filter(each => not sizes.has(each)) == [axis]
  require known != 0, known * size == equation.size

  claim every guess: Guess {
    if guess.agrees_with(sizes) and guess.size_of(equation.axes) == equation.size {
      axis_size(axis, guess.named, guess.covered) == size
    }
  }

  unknown_axes_make_up_the_rest(equation, sizes)
}

proof fn unknown_axes_make_up_the_rest(equation: Equation, sizes: Sizes) {
  claim every guess: Guess {
    if guess.agrees_with(sizes) {
      guess.size_of(equation.axes)
        == product(equation.axes.map(axis => sizes.get(axis)?.size else 1))
          * guess.size_of(equation.axes.filter(axis => not sizes.has(axis)))
    }
  } by {
    known_times_unknown(equation.axes, sizes, guess)
  }
}

proof fn known_times_unknown(axes: [Axis], sizes: Sizes, guess: Guess) {
  require guess.agrees_with(sizes)
  claim guess.size_of(axes)
    == product(axes.map(axis => sizes.get(axis)?.size else 1))
      * guess.size_of(axes.filter(axis => not sizes.has(axis)))

  last = axes.last() else return
  before = axes[..axes.size - 1]
  known_times_unknown(before, sizes, guess)
  size = axis_size(last, guess.named, guess.covered)
  unknown = before.filter(axis => not sizes.has(axis))
  prove guess.size_of(axes) == guess.size_of(before) * size
  prove product(axes.map(axis => sizes.get(axis)?.size else 1))
    == product(before.map(axis => sizes.get(axis)?.size else 1)) * (sizes.get(last)?.size else 1)
  if sizes.has(last) {
    prove axes.filter(axis => not sizes.has(axis)) == unknown
    prove sizes.get(last)?.size == size
  } else {
    prove axes.filter(axis => not sizes.has(axis)) == unknown + [last]
    prove guess.size_of(unknown + [last]) == guess.size_of(unknown) * size
  }
}
