// Checks calls with a shorter ellipsis, whose expressions ask for no sum or repeat.

import axes

test "an input that has lost an axis isn't repeated along it" {
  expect axes.plan("..., ... -> ...", [[3, 3], [3]]) fails _
}
