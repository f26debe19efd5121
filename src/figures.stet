// Measures how much work and room a plan's steps take.

must only panic explicitly

import ./shapes { element_count, product }
import ./steps { Step }

// The number of multiplications, and the most elements in any one array.
pub data Figures { cost: i128, peak: Int }

// A multiply counts its result's elements, and a matmul those times the size that it sums over.
pub spec fn cost_of(inputs: [List<Int>], steps: [Step]) -> Int {
  last = steps.last() else return 0
  before = steps[..steps.size - 1]
  cost_of(inputs, before) + match last.action {
    :multiply(_) => product(last.shape)
    :matmul(_) => product(last.shape) * (shape_after(inputs, before, last.array).last() else 0)
    else => 0
  }
}

pub spec fn shape_after(inputs: [List<Int>], steps: [Step], array: Int) -> [Int] {
  last = steps.last() else return inputs.get(array) else []
  if last.array == array { last.shape } else { shape_after(inputs, steps[..steps.size - 1], array) }
}

// Whether no input, and no step's result, has more elements than this.
pub spec fn stays_within(most: Int, inputs: [List<Int>], steps: [Step]) -> Bool {
  (every shape in inputs { product(shape) <= most })
    and every step in steps { product(step.shape) <= most }
}

pub spec fn is_peak_of(peak: Int, inputs: [List<Int>], steps: [Step]) -> Bool {
  stays_within(peak, inputs, steps)
    and ((any shape in inputs { product(shape) == peak })
      or any step in steps { product(step.shape) == peak })
}

// Within the limit, the lower cost wins, and then the lower peak. Over it the lower peak wins,
// since that's the limit that the caller will be told is needed.
pub fn Figures.is_better_than(self, other: Figures, limit: Int?) -> Bool {
  if limit is some(most) and max(@peak, other.peak) > most { return @peak < other.peak }
  @cost < other.cost or (@cost == other.cost and @peak < other.peak)
}

// The steps have to be valid for these inputs.
pub fn measure(inputs: [List<Int>], steps: [Step]) -> Figures {
  Figures { cost: total_cost(inputs, steps), peak: largest_count(inputs, steps) }
}

// A step whose three arrays fit in an Int costs less than 2^95, so it would take over four billion
// inputs to fill an i128.
pub fn add_costs(a: i128, b: i128) -> i128 {
  a.checked_add(b) else panic("no plan that fits in memory costs this much")
}

fn total_cost(inputs: [List<Int>], steps: [Step]) -> i128 {
  claim result == cost_of(inputs, steps)

  // A matmul sums over its array's last axis, which the step's own shape no longer has.
  var last_sizes = inputs.map(shape => shape.last()), cost: i128 = 0
  for at, step in steps {
    invariant cost == cost_of(inputs, steps[..at])
    invariant every array, size in last_sizes {
      size == shape_after(inputs, steps[..at], array).last()
    }

    edit last_size = last_sizes.get(step.array) else panic("each step is on one of the inputs")
    per_element = match step.action {
      :multiply(_) => 1
      :matmul(_) => last_size else panic("a matmul is of matrices")
      :reshape | :transpose(_) | :sum(_) | :repeat => 0
    }

    cost = add_costs(cost, i128(count_or_panic(step.shape)) * per_element)
    last_size = step.shape.last()
  }

  cost
}

fn largest_count(inputs: [List<Int>], steps: [Step]) -> Int {
  claim inputs.is_empty() or is_peak_of(result, inputs, steps)

  var peak = 0
  for at, shape in inputs {
    invariant if at == 0 {
      peak == 0
    } else {
      any done in inputs { product(done) == peak }
    }

    peak = max(peak, count_or_panic(shape))
  }

  for at, step in steps {
    invariant inputs.is_empty() or is_peak_of(peak, inputs, steps[..at])

    peak = max(peak, count_or_panic(step.shape))
  }

  peak
}

fn count_or_panic(shape: [Int]) -> Int {
  element_count(shape) else panic("every array in a plan fits")
}
