// Chooses the steps that take a layout's inputs to its output.

must only panic explicitly

import ./errors { Error }
import ./layout { Axis, Group, Layout }
import ./shapes { element_count }
import ./solver { Sizes, size_of, size_or_one, solved_shape }
import ./steps { Action, Step, has_no_sum_or_repeat }

// An array partway through the plan. Its elements are ordered by `axes`, however `shape` groups
// them, so it's only reshaped when a step needs that.
type Operand { array: Size, axes: List<Axis>, shape: List<Int> }

// Multiplies one remaining array into another.
pub data Merge { into: Size, from: Size }

type Planner {
  inputs: [List<Group>],
  sizes: read Sizes,
  // How many of the remaining arrays have each axis that the output lacks. An axis is summed as
  // early as it can be, which is when that's down to one.
  holders: Map<Axis, Int>,
  // The remaining arrays that others have been multiplied into.
  products: Map<Size, Operand> = Map(),
  steps: List<Step> = [],
}

// Whether every input has just the axes that the output has, though it may lack some of size 1.
pub spec fn needs_no_sum_or_repeat(layout: Layout, sizes: Sizes) -> Bool {
  every groups in layout.inputs {
    lacks_only_ones(groups.flat_map(group => group), layout.output.flat_map(group => group), sizes)
  }
}

// Whether every remaining array has just these axes, though it may lack some of size 1, and nothing
// has been or will be summed.
spec fn Planner.is_free_of_sums_and_repeats(self, axes: [Axis]) -> Bool {
  has_no_sum_or_repeat(@steps)
    and (every axis in axes { not @holders.has(axis) })
    and (every groups in @inputs {
      lacks_only_ones(groups.flat_map(group => group), axes, @sizes)
    })
    and every _, product in @products { lacks_only_ones(product.axes, axes, @sizes) }
}

pub spec fn lacks_only_ones(axes: [Axis], whole: [Axis], sizes: Sizes) -> Bool {
  (every axis in axes { whole.has(axis) })
    and every axis in whole { axes.has(axis) or sizes.get(axis)?.size == 1 }
}

// The product takes the earlier array's place, so that the last one is array 0.
pub fn Merge.of(a: Size, b: Size) -> Merge { Merge { into: min(a, b), from: max(a, b) } }

pub fn left_to_right(input_count: Size) -> List<Merge> {
  var merges = List<Merge>()
  for from in 1..input_count { merges.push(Merge { into: 0, from }) }
  merges
}

// Returns the steps and the output's shape. The merges have to leave only array 0.
pub fn choose_steps(layout: Layout, sizes: Sizes, merges: [Merge]) -> (List<Step>, List<Int>)
    fails Error {
  claim if succeeds { result.1 == solved_shape(layout.output, sizes) }
  claim if succeeds and needs_no_sum_or_repeat(layout, sizes) { has_no_sum_or_repeat(result.0) }
  claim succeeds or fails :too_large(_)

  output_axes = layout.output.flatten()
  holders = count_holders(layout.inputs, output_axes)
  var planner = Planner { inputs: layout.inputs, sizes, holders }
  output_shape = planner.shape_of(layout.output)

  for merge in merges {
    invariant if needs_no_sum_or_repeat(layout, sizes) {
      planner.is_free_of_sums_and_repeats(output_axes)
    }

    var left = planner.take_operand(merge.into)
    right = planner.take_operand(merge.from)
    finished = planner.merge_holders(left.axes, right.axes)
    planner.combine(edit left, right, finished)
    planner.products[merge.into] = left
  }

  var output = planner.take_operand(0)
  planner.expand(edit output, output_axes)
  planner.reshape(edit output, output_shape)
  (take planner.steps, output_shape)
}

fn count_holders(inputs: [List<Group>], output_axes: [Axis]) -> Map<Axis, Int> {
  claim every axis in output_axes { not result.has(axis) }

  var holders = Map<Axis, Int>()
  for groups in inputs {
    for group in groups {
      for axis in group { holders.increment(axis) }
    }
  }

  for axis in output_axes { _ = holders.swap_remove(axis) }
  holders
}

// Returns a remaining array. If it's still an input, the axes that only it has are summed first.
fn Planner.take_operand(edit self, array: Size) -> Operand fails Error {
  claim succeeds or fails :too_large(_)
  claim every axes: List<Axis> {
    if succeeds and (old self).is_free_of_sums_and_repeats(axes) {
      @is_free_of_sums_and_repeats(axes) and lacks_only_ones(result.axes, axes, @sizes)
    }
  }

  if @products.swap_remove(array) is some(product) { return product }

  groups = @inputs.get(array) else panic("an order only names the inputs")
  var operand = Operand { array, axes: groups.flatten(), shape: @shape_of(groups) }
  @sum(edit operand, Set.of(operand.axes.filter(axis => @holders.get(axis) == 1)))
  operand
}

// Counts two arrays as one from now on, and returns the axes that nothing but those two has.
fn Planner.merge_holders(edit self, left: [Axis], right: [Axis]) -> Set<Axis> {
  claim if right.all(axis => not (old @holders).has(axis)) {
    result.is_empty() and identical(@holders, old @holders)
  }

  in_left = Set.of(left)
  var finished = Set<Axis>()
  for axis in right {
    if not in_left.has(axis) { continue }
    edit holders = @holders.get(axis) else continue
    if holders > 2 { holders -= 1 } else { finished.add(axis) }
  }

  finished
}

fn Planner.sum(edit self, edit operand: Operand, summed: Set<Axis>) fails Error {
  claim succeeds or fails :too_large(_)
  claim if summed.is_empty() { @steps == old @steps and operand.axes == old operand.axes }

  if summed.is_empty() { return }

  var positions = List<Int>()
  for at, axis in operand.axes {
    if summed.has(axis) { positions.push(at) }
  }

  @reshape(edit operand, @sizes_of(operand.axes))
  operand.axes.retain(axis => not summed.has(axis))
  @add(edit operand, :sum(positions), @sizes_of(operand.axes))
}

// Multiplies `right` into `left`, and sums over the finished axes that they share.
fn Planner.combine(edit self, edit left: Operand, take right: Operand, finished: Set<Axis>)
    fails Error {
  claim succeeds or fails :too_large(_)
  claim every whole: List<Axis> {
    if succeeds
        and finished.is_empty()
        and lacks_only_ones(old left.axes, whole, @sizes)
        and lacks_only_ones((old right).axes, whole, @sizes)
        and has_no_sum_or_repeat(old @steps) {
      has_no_sum_or_repeat(@steps) and lacks_only_ones(left.axes, whole, @sizes)
    }
  }

  in_left = Set.of(left.axes)
  in_right = Set.of(right.axes)
  columns = right.axes.filter(axis => not in_left.has(axis))
  summed = left.axes.filter(axis => finished.has(axis))
  if summed.is_empty() {
    axes = left.axes + columns
    @expand(edit left, axes)
    @expand(edit right, axes)
    @reshape(edit left, @sizes_of(axes))
    @reshape(edit right, @sizes_of(axes))
    @add(edit left, :multiply(right.array), @sizes_of(axes))
    return
  }

  // Multiplying and then summing would need an array of every product. A matmul doesn't.
  batch = left.axes.filter(axis => in_right.has(axis) and not finished.has(axis))
  rows = left.axes.filter(axis => not in_right.has(axis))
  @transpose(edit left, batch + rows + summed)
  @reshape(edit left, @batch_shape(batch, rows, summed))
  @transpose(edit right, batch + summed + columns)
  @reshape(edit right, @batch_shape(batch, summed, columns))
  left.axes = batch + rows + columns
  @add(edit left, :matmul(right.array), @batch_shape(batch, rows, columns))
}

// Puts the operand's axes in the order of `axes`, and repeats it along those that it lacks.
fn Planner.expand(edit self, edit operand: Operand, axes: [Axis]) fails Error {
  claim succeeds or fails :too_large(_)
  claim if succeeds { operand.axes == axes }
  claim if lacks_only_ones(old operand.axes, axes, @sizes) and has_no_sum_or_repeat(old @steps) {
    has_no_sum_or_repeat(@steps)
  }

  present = Set.of(operand.axes)
  @transpose(edit operand, axes.filter(axis => present.has(axis)))
  operand.axes = axes

  narrow = axes.map(axis => if present.has(axis) { size_of(axis, @sizes) } else { 1 })
  wide = @sizes_of(axes)
  if narrow == wide { return }
  @reshape(edit operand, narrow)
  @add(edit operand, :repeat, wide)
}

fn Planner.transpose(edit self, edit operand: Operand, axes: [Axis]) fails Error {
  claim succeeds or fails :too_large(_)
  claim if has_no_sum_or_repeat(old @steps) { has_no_sum_or_repeat(@steps) }

  if operand.axes == axes { return }

  var position = Map<Axis, Int>()
  for at, axis in operand.axes { position[axis] = at }
  order = axes.map(axis => position.get(axis) else panic("only the order of the axes changes"))

  @reshape(edit operand, @sizes_of(operand.axes))
  operand.axes = axes
  @add(edit operand, :transpose(order), @sizes_of(axes))
}

fn Planner.reshape(edit self, edit operand: Operand, shape: [Int]) fails Error {
  if operand.shape != shape { @add(edit operand, :reshape, shape) }
}

fn Planner.add(edit self, edit operand: Operand, take action: Action, shape: [Int]) fails Error {
  _ = count_or_refuse(shape)
  operand.shape = shape
  @steps.push(Step { array: operand.array, action, shape })
}

fn Planner.shape_of(self, groups: [Group]) -> List<Int> fails Error {
  claim if succeeds { result == solved_shape(groups, @sizes) }

  shape = groups.map(group => count_or_refuse(@sizes_of(group)))
  _ = count_or_refuse(shape)
  shape
}

// The shape of a batch of matrices. A matrix that's too large by itself is blamed, unless the batch
// is empty.
fn Planner.batch_shape(self, batch: [Axis], rows: [Axis], columns: [Axis]) -> List<Int>
    fails Error {
  batch_sizes = @sizes_of(batch)
  matrix: List<Int> = [count_or_refuse(@sizes_of(rows)), count_or_refuse(@sizes_of(columns))]
  if not batch_sizes.has(0) { _ = count_or_refuse(matrix) }
  batch_sizes + matrix
}

fn Planner.sizes_of(self, axes: [Axis]) -> List<Int> {
  claim result == axes.map(axis => size_or_one(axis, @sizes))

  axes.map(axis => size_of(axis, @sizes))
}

fn count_or_refuse(sizes: [Int]) -> Int fails Error {
  element_count(sizes) else fail :too_large(sizes)
}
