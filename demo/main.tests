import system { FakeStdout }

test "the demo prints each result, and the conflict" {
  var stdout = FakeStdout.new()
  with Console = edit stdout { main() }
  printed = stdout.out.utf8_lossy()
  expect printed.contains("result [2, 2, 2]: [1, 2, 5, 6, 3, 4, 7, 8]")
  expect printed.contains("result [1, 2]: [14, 22]")
  expect printed.contains("result [2]: [41, 85]")
  expect printed.contains("result [8]: [1, 1, 0, 0, 0, 0, 10, 10]")
  expect printed.contains("h is 2 in axis 0 of input 0, but 4 in axis 0 of input 1")
}

test "an empty array can be moved, however long its other axes are" {
  huge = 1 << 32
  empty = Grid { shape: [0, huge, huge], elements: [] }
  plan = axes.plan("z a b -> a b z", [empty.shape])
  expect carry_out(plan, [empty]) == Grid { shape: [huge, huge, 0], elements: [] }
}
