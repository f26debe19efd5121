// Measures how much work and room a plan's steps take.

must only panic explicitly

import ./shapes { element_count }
import ./steps { Step }

// The number of multiplications, and the most elements in any one array.
pub data Figures { cost: i128, peak: Int }

// Within the limit, the lower cost wins, and then the lower peak. Over it the lower peak wins,
// since that's the limit that the caller will be told is needed.
pub fn Figures.is_better_than(self, other: Figures, limit: Int?) -> Bool {
  if limit is some(most) and max(@peak, other.peak) > most { return @peak < other.peak }
  @cost < other.cost or (@cost == other.cost and @peak < other.peak)
}

// The steps have to be valid for these inputs.
pub fn measure(inputs: [List<Int>], steps: [Step]) -> Figures {
  Figures { cost: total_cost(inputs, steps), peak: largest_count(inputs, steps) }
}

// A step whose three arrays fit in an Int costs less than 2^95, so it would take over four billion
// inputs to fill an i128.
pub fn add_costs(a: i128, b: i128) -> i128 {
  a.checked_add(b) else panic("no plan that fits in memory costs this much")
}

fn total_cost(inputs: [List<Int>], steps: [Step]) -> i128 {
  // A matmul sums over its array's last axis, which the step's own shape no longer has.
  var last_sizes = inputs.map(shape => shape.last()), cost: i128 = 0
  for step in steps {
    edit last_size = last_sizes.get(step.array) else panic("each step is on one of the inputs")
    per_element = match step.action {
      :multiply(_) => 1
      :matmul(_) => last_size else panic("a matmul is of matrices")
      :reshape | :transpose(_) | :sum(_) | :repeat => 0
    }

    cost = add_costs(cost, i128(count(step.shape)) * per_element)
    last_size = step.shape.last()
  }

  cost
}

fn largest_count(inputs: [List<Int>], steps: [Step]) -> Int {
  var peak = 0
  for shape in inputs { peak = max(peak, count(shape)) }
  for step in steps { peak = max(peak, count(step.shape)) }
  peak
}

fn count(shape: [Int]) -> Int {
  element_count(shape) else panic("every array in a plan fits")
}
