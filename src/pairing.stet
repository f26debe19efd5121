// Foresees what the planner's steps for combining two arrays would cost, without choosing them.

must only panic explicitly

import ./figures { Figures }

// A product of sizes, which is none if it doesn't fit in an Int.
pub type Count = Int?

// The axes of two arrays, by the part that they play in a matmul.
pub data Pairing {
  batch: Count = 1,
  rows: Count = 1,
  columns: Count = 1,
  summed: Count = 1,
  is_matmul: Bool = false,
}

// An axis is kept if a third array or the output has it. If it isn't, and only one of the two has
// it, then it's been summed already.
pub fn Pairing.add(edit self, size: Count, in_left: Bool, in_right: Bool, is_kept: Bool) {
  match (in_left, in_right, is_kept) {
    (true, true, true) => @batch = times(@batch, size)
    (true, false, true) => @rows = times(@rows, size)
    (false, true, true) => @columns = times(@columns, size)
    (true, true, false) => {
      @summed = times(@summed, size)
      @is_matmul = true
    }
    else => {}
  }
}

// Returns the cost, with the product's elements as the peak, or none if the steps would be too
// large.
pub fn Pairing.figures(self) -> Figures? {
  // A matmul packs each of these into one axis, whose size has to fit even if the array is empty.
  if @is_matmul and (@rows is none or @columns is none) { return none }
  summed = try @summed

  elements = try times(@batch, times(@rows, @columns))
  Figures { cost: i128(elements) * summed, peak: elements }
}

pub fn times(a: Count, b: Count) -> Count {
  if a == 0 or b == 0 { return 0 }
  (try a).checked_mul(try b)
}
