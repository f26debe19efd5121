// A very small array library, which shows what yours has to do for each step.

import axes { Plan }

// The elements are in row-major order.
pub data Grid { shape: List<Int>, elements: List<Int> }

pub fn carry_out(plan: Plan, take grids: List<Grid>) -> Grid {
  require grids.map(grid => grid.shape) == plan.input_shapes

  for step in plan.steps {
    grid = grids[step.array]
    elements = match step.action {
      :reshape => copy grid.elements
      :transpose(order) => grid.transposed(order, step.shape)
      :sum(summed) => grid.summed(summed, step.shape)
      :repeat => grid.repeated(step.shape)
      :multiply(other) => grid.times(grids[other])
      :matmul(other) => grid.matmul(grids[other], step.shape)
    }

    grids[step.array] = Grid { shape: step.shape, elements }
  }

  grids.remove(0)
}

fn Grid.transposed(self, order: [Int], shape: [Int]) -> List<Int> {
  tabulate(shape, index => {
    var source = List.filled(index.size, 0)
    for at, axis in order { source[axis] = index[at] }
    @at(source)
  })
}

fn Grid.summed(self, summed: [Int], shape: [Int]) -> List<Int> {
  var totals = tabulate(shape, _ => 0)
  for position, element in @elements {
    var index = index_at(@shape, position)
    for axis in reverse summed { _ = index.remove(axis) }
    totals[position_of(shape, index)] += element
  }

  totals
}

fn Grid.repeated(self, shape: [Int]) -> List<Int> {
  tabulate(shape, index => {
    @at(List.filled_by(index.size, axis => if @shape[axis] == 1 { 0 } else { index[axis] }))
  })
}

fn Grid.times(self, other: Grid) -> List<Int> {
  List.filled_by(@elements.size, at => @elements[at] * other.elements[at])
}

fn Grid.matmul(self, other: Grid, shape: [Int]) -> List<Int> {
  tabulate(shape, index => {
    batch = index[..index.size - 2]
    (row, column) = (index[index.size - 2], index[index.size - 1])
    var total = 0
    for k in 0..@shape[index.size - 1] {
      total += @at(batch + [row, k]) * other.at(batch + [k, column])
    }

    total
  })
}

fn Grid.at(self, index: [Int]) -> Int { @elements[position_of(@shape, index)] }

// Lists the elements of an array, given the element at each index.
fn tabulate(shape: [Int], element: fn([Int]) -> Int) -> List<Int> {
  // The other sizes of an empty array may have a product that's too large for an Int.
  if shape.has(0) { return [] }

  var count = 1
  for size in shape { count *= size }
  List.filled_by(count, position => element(index_at(shape, position)))
}

fn position_of(shape: [Int], index: [Int]) -> Int {
  var position = 0
  for axis, size in shape { position = position * size + index[axis] }
  position
}

fn index_at(shape: [Int], position: Int) -> List<Int> {
  var index = List.filled(shape.size, 0), rest = position
  for axis, size in reverse shape {
    index[axis] = rest % size
    rest /= size
  }

  index
}
