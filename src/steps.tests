fn on(array: Size, take action: Action, take shape: List<Int>) -> Step {
  Step { array, action, shape }
}

// Whether one step on array 0 takes these inputs to the output.
fn allows(inputs: [List<Int>], action: Action, output: [Int]) -> Bool {
  is_valid(inputs, [on(0, action, output)], output)
}

expect is_valid([[2, 3]], [], [2, 3])
expect not is_valid([[2, 3]], [], [3, 2])
expect not is_valid([], [], [])
expect not is_valid([[-2]], [], [-2])
expect not is_valid([[2]], [on(1, :reshape, [2])], [2])

expect allows([[2, 3]], :reshape, [1, 6])
expect not allows([[2, 3]], :reshape, [5])
expect not allows([[2, 3]], :reshape, [-2, -3])
expect not allows([[0]], :reshape, [1 << 32, 1 << 32])

expect allows([[2, 3, 4]], :transpose([2, 0, 1]), [4, 2, 3])
expect not allows([[2, 3, 4]], :transpose([2, 0, 1]), [3, 4, 2])
expect not allows([[2, 2]], :transpose([0, 0]), [2, 2])
expect not allows([[2, 2]], :transpose([1, 2]), [2, 2])
expect not allows([[2, 1]], :transpose([0]), [2])

expect allows([[2, 3, 4]], :sum([0, 2]), [3])
expect not allows([[2, 3, 4]], :sum([0, 2]), [4])
expect not allows([[2, 3, 4]], :sum([2, 0]), [2, 3])
expect not allows([[2, 3, 4]], :sum([3]), [2, 3, 4])

expect allows([[1, 3]], :repeat, [5, 3])
expect not allows([[2, 3]], :repeat, [4, 3])
expect not allows([[3]], :repeat, [3, 5])

expect allows([[2, 3], [2, 3]], :multiply(1), [2, 3])
expect not allows([[2, 3], [2, 1]], :multiply(1), [2, 3])
expect not allows([[2, 3], [2, 3]], :multiply(1), [3, 2])

expect allows([[7, 2, 3], [7, 3, 4]], :matmul(1), [7, 2, 4])
expect not allows([[7, 2, 3], [1, 3, 4]], :matmul(1), [7, 2, 4])
expect not allows([[2, 3], [5, 4]], :matmul(1), [2, 4])
expect not allows([[2, 3], [3, 4]], :matmul(1), [4, 2])
expect not allows([[3], [3]], :matmul(1), [])

test "each input is multiplied in exactly once, and then left alone" {
  multiply = on(0, :multiply(1), [2])
  expect is_valid([[2], [1, 2]], [on(1, :reshape, [2]), multiply], [2])
  expect not is_valid([[2], [2]], [], [2])
  expect not is_valid([[2], [2]], [multiply, multiply], [2])
  expect not is_valid([[2], [2]], [multiply, on(1, :reshape, [2])], [2])
  expect not is_valid([[2], [2]], [on(1, :multiply(1), [2])], [2])
  expect not is_valid([[2]], [multiply], [2])
}

test "any array may be multiplied into any other, so long as array 0 is the one that's left" {
  inputs: List<List<Int>> = [[2], [2], [2]]
  expect is_valid(inputs, [on(1, :multiply(2), [2]), on(0, :multiply(1), [2])], [2])
  expect is_valid(inputs, [on(2, :multiply(1), [2]), on(0, :multiply(2), [2])], [2])
  expect is_valid(inputs, [on(0, :multiply(2), [2]), on(0, :multiply(1), [2])], [2])
  expect not is_valid(inputs, [on(1, :multiply(2), [2])], [2])
  expect not is_valid(inputs, [on(0, :multiply(1), [2]), on(1, :multiply(2), [2])], [2])
  expect not is_valid(inputs, [on(1, :multiply(2), [2]), on(2, :multiply(1), [2])], [2])
  expect not is_valid(inputs, [on(1, :multiply(2), [2]), on(1, :multiply(0), [2])], [2])
}
