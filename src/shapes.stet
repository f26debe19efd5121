// Arithmetic on lists of sizes.

must only panic explicitly

// The exact number of elements in an array of this shape.
pub spec fn product(sizes: [Int]) -> Int {
  claim (result == 0) == any size in sizes { size == 0 }
  claim if is_shape(sizes) { result >= 0 }

  last = sizes.last() else return 1
  product(sizes[..sizes.size - 1]) * last
}

pub spec fn is_shape(sizes: [Int]) -> Bool {
  every size in sizes { size >= 0 }
}

// Returns none if a size is negative, or if there are more elements than an Int can count.
pub fn element_count(sizes: [Int]) -> Int? {
  claim (result is not none) == (is_shape(sizes) and product(sizes) <= Int.max_value())
  claim if result is some(count) { count == product(sizes) }

  if sizes.any(size => size < 0) { return none }
  if sizes.has(0) { return 0 }

  var count = 1
  for at, size in sizes {
    invariant count == product(sizes[..at])

    proof product_only_grows(sizes, at + 1)
    count = try count.checked_mul(size)
  }

  count
}

pub type Split = exactly(Int) | impossible | undetermined

// Finds the size of a group's one unknown axis, from the group's size and those of its other axes.
pub fn split(total: Int, known: [Int]) -> Split {
  proved require total >= 0, is_shape(known)

  // No element is lost or invented, and no other size would have done.
  claim if result is :exactly(size) { size >= 0 and product(known) * size == total }
  claim if result is :exactly(size) {
    every other: Int {
      if product(known) * other == total { other == size }
    }
  }

  // It only gives up when no size fits, or when they all do.
  claim if result is :impossible {
    every size: Int { product(known) * size != total }
  }

  claim if result is :undetermined {
    every size: Int { product(known) * size == total }
  }

  if total == 0 {
    return if known.has(0) { :undetermined } else { :exactly(0) }
  }

  divisor = element_count(known) else return :impossible
  if divisor > 0 and total % divisor == 0 { :exactly(total / divisor) } else { :impossible }
}

proof fn product_only_grows(sizes: [Int], count: Int) {
  require 0 <= count <= sizes.size, every size in sizes { size > 0 }
  claim product(sizes[..count]) <= product(sizes)

  if count < sizes.size { product_only_grows(sizes[..sizes.size - 1], count) }
}

pub proof fn product_ignores_order(a: [Int], b: [Int]) {
  require is_permutation(a, b)
  decreases a.size
  claim product(a) == product(b)

  last = a.last() else return
  at = b.find(last) else return
  product_without(b, at)
  product_ignores_order(a[..a.size - 1], b.without(at))
}

proof fn product_without(sizes: [Int], at: Int) {
  require 0 <= at < sizes.size
  claim product(sizes) == product(sizes.without(at)) * sizes[at]

  if at < sizes.size - 1 { product_without(sizes[..sizes.size - 1], at) }
}

pub proof fn product_of_join(a: [Int], b: [Int]) {
  claim product(a + b) == product(a) * product(b)

  if not b.is_empty() { product_of_join(a, b[..b.size - 1]) }
}

// Two lists with the same product can't differ in just one place, unless there's a 0 elsewhere.
pub proof fn last_factor_is_forced(a: [Int], b: [Int], at: Int) {
  require 0 <= at < a.size, a.size == b.size, product(a) == product(b)
  require every i, size in a { i == at or (size > 0 and size == b[i]) }
  claim a[at] == b[at]

  product_without(a, at)
  product_without(b, at)
}
