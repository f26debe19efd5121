// The steps of a plan, and a check that they fit together. The check knows nothing of expressions.

must only panic explicitly

import ./shapes { element_count, is_shape, product, product_ignores_order }

// Replaces `arrays[array]` with the result of an action on it, which has this shape. The arrays
// start as the inputs, and after the last step `arrays[0]` is the output. An array that's been
// multiplied into another is never used again.
pub data Step { array: Size, action: Action, shape: List<Int> }

pub type Action =
  // Keeps the elements in their row-major order, in which the last axis varies fastest.
  | reshape
  // Axis i of the result is the array's axis `order[i]`.
  | transpose(List<Int>)
  // Sums over these axes, which are in rising order, and removes them.
  | sum(List<Int>)
  // Stretches axes of size 1 to their new sizes. Some libraries call this broadcasting.
  | repeat
  // Multiplies each element by the same one of another array, which has the same shape.
  | multiply(Size)
  // Multiplies the matrices in the last two axes by those of another array, so that [..., m, k] and
  // [..., k, n] give [..., m, n]. The earlier axes are the same in both.
  | matmul(Size)

pub Step is Shown {
  fn text(self) -> Text { "array {@array}: {@action} to {@shape}" }
}

pub Action is Shown {
  fn text(self) -> Text {
    match self {
      :reshape => "reshape"
      :transpose(order) => "transpose({order})"
      :sum(axes) => "sum({axes})"
      :repeat => "repeat"
      :multiply(other) => "multiply({other})"
      :matmul(other) => "matmul({other})"
    }
  }
}

pub table Action.sums_or_repeats(self) -> Bool {
  :sum(_) or :matmul(_) or :repeat          => true
  :reshape or :transpose(_) or :multiply(_) => false
}

pub spec fn has_no_sum_or_repeat(steps: [Step]) -> Bool {
  every step in steps { step.action is not :sum(_) | :matmul(_) | :repeat }
}

// Whether each step fits its arrays, every array but 0 is multiplied into another and then never
// used again, and array 0 ends with the output's shape.
pub fn is_valid(inputs: [List<Int>], steps: [Step], output: [Int]) -> Bool {
  claim if result and steps.all(step => not step.action.sums_or_repeats()) {
    every input in inputs { product(input) == product(output) }
  }

  if inputs.is_empty() or inputs.any(input => element_count(input) is none) { return false }

  var shapes = copy inputs, is_used_up = List.filled(inputs.size, false)
  for at, step in steps {
    invariant if steps[..at].all(done => not done.action.sums_or_repeats()) {
      (every i in 0..inputs.size { product(shapes[i]) == product(inputs[i]) })
        and if (every i in 0..inputs.size {
          is_used_up[i] or product(inputs[i]) == product(output)
        }) {
          every i in 0..inputs.size { product(inputs[i]) == product(output) }
        }
    }

    if step.array >= shapes.size or is_used_up[step.array] or not fits(step, shapes) {
      return false
    }

    if step.action is :multiply(other) | :matmul(other) {
      if other == step.array or is_used_up[other] { return false }
      is_used_up[other] = true
    }

    shapes[step.array] = step.shape
  }

  shapes[0] == output and every array, is_gone in is_used_up { is_gone == (array != 0) }
}

// Whether a step can be applied to arrays of these shapes, and gives the shape that it says.
fn fits(step: Step, shapes: [List<Int>]) -> Bool {
  proved require step.array < shapes.size

  claim if result and not step.action.sums_or_repeats() {
    product(step.shape) == product(shapes[step.array])
  }

  claim if result and step.action is :multiply(other) | :matmul(other) { other < shapes.size }
  claim if result and step.action is :multiply(other) { shapes[other] == shapes[step.array] }

  before = shapes[step.array]
  count = element_count(step.shape) else return false
  match step.action {
    :reshape => element_count(before) == count
    :transpose(order) => is_transpose(before, order, step.shape)
    :sum(axes) => is_sum(before, axes, step.shape)
    :repeat => is_repeat(before, step.shape)
    :multiply(other) => other < shapes.size and shapes[other] == before and step.shape == before
    :matmul(other) => other < shapes.size and is_matmul(before, shapes[other], step.shape)
  }
}

fn is_transpose(before: [Int], order: [Int], after: [Int]) -> Bool {
  claim if result { product(after) == product(before) }

  positions = List.filled_by(before.size, axis => axis)
  if order.sorted() != positions { return false }

  proof permutation_map(positions, order, axis => before.get(axis) else 0)
  prove positions.map(axis => before.get(axis) else 0) == before
  prove order.map(axis => before.get(axis) else 0) == order.map(axis => before[axis])
  proof product_ignores_order(before, order.map(axis => before[axis]))
  after == order.map(axis => before[axis])
}

fn is_sum(before: [Int], axes: [Int], after: [Int]) -> Bool {
  var kept = List<Int>(), removed = 0
  for axis, size in before {
    if axes.get(removed) == axis { removed += 1 } else { kept.push(size) }
  }

  removed == axes.size and kept == after
}

fn is_repeat(before: [Int], after: [Int]) -> Bool {
  before.size == after.size and every axis, size in before { size == 1 or size == after[axis] }
}

fn is_matmul(left: [Int], right: [Int], after: [Int]) -> Bool {
  if left.size < 2 or right.size != left.size { return false }
  rows = left.size - 2
  columns = rows + 1
  left[..rows] == right[..rows]
    and left[columns] == right[rows]
    and after == left[..columns] + [right[columns]]
}
