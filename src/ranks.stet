// Checks each input's number of axes, and lines up the ellipses that cover the spare ones.

must only panic explicitly

import ./errors { EllipsisUse, Error, WrongRank }
import ./meaning {
  are_lined_up, covered_by, covered_in, disagree, is_bare_ellipsis, is_end_of,
  is_first_disagreement, is_real_ellipsis, longest_before,
}
import ./syntax { Item, Pattern }

pub data Ellipses {
  // Each input's ellipsis, if it has one.
  uses: List<EllipsisUse?> = [],
  // The leftmost of those that cover the most axes, unless none covers any.
  longest: EllipsisUse? = none,
}

// How many axes an input's ellipsis covers, which is 0 if it has none.
pub fn covered_count(use: EllipsisUse?) -> Size { use?.sizes.size else 0 }

// Goes through the inputs from left to right, so the leftmost with either fault is refused.
pub fn check_ranks(patterns: [Pattern], shapes: [List<Int>]) -> Ellipses fails Error {
  proved require patterns.size == shapes.size
  claim succeeds or fails :wrong_rank(_) | :ellipsis_conflict(_, _)
  claim if fails :ellipsis_conflict(first, second) {
    is_first_disagreement(first, second, patterns, shapes)
  }

  claim if succeeds { are_lined_up(patterns, shapes) }
  claim if succeeds { are_ellipses_of(result, patterns, shapes) }

  var found = Ellipses {}
  for input, pattern in patterns {
    invariant are_first_ellipses(found, input, patterns, shapes)
    invariant every done in 0..input {
      is_end_of(
        covered_in(done, patterns, shapes),
        covered_in(longest_before(input, patterns, shapes), patterns, shapes),
      )
    }

    check_rank(input, pattern, shapes[input])
    use = find_ellipsis(input, pattern, shapes[input]) else {
      found.uses.push(none)
      continue
    }

    if found.first_disagreeing(use.sizes) is some(first) { fail :ellipsis_conflict(first, use) }
    if use.sizes.size > covered_count(found.longest) { found.longest = use }
    found.uses.push(use)
  }

  found
}

fn check_rank(input: Size, pattern: Pattern, shape: [Int]) fails Error {
  claim succeeds == has_rank(pattern.items, shape)

  fits = if pattern.items.any(item => item.is_ellipsis()) {
    shape.size >= pattern.items.size - 1
  } else {
    shape.size == pattern.items.size
  }

  if not fits {
    fail :wrong_rank(WrongRank { input, shape, span: pattern.span })
  }
}

fn find_ellipsis(input: Size, pattern: Pattern, shape: [Int]) -> EllipsisUse? {
  proved require has_rank(pattern.items, shape)
  claim (result is not none) == pattern.items.any(item => is_bare_ellipsis(item))
  claim if result is some(use) {
    use.input == input
      and use.sizes == covered_by(pattern.items, shape)
      and any item in pattern.items { is_bare_ellipsis(item) and item.span == use.span }
  }

  start = try pattern.items.find_where(item => item.is_ellipsis())
  end = start + shape.size - (pattern.items.size - 1)
  EllipsisUse { input, sizes: shape[start..end], span: pattern.items[start].span }
}

// The longest ends with each of the others, so sizes that line up with it line up with them all.
fn Ellipses.first_disagreeing(self, sizes: [Int]) -> EllipsisUse? {
  longest = try @longest
  if line_up(longest.sizes, sizes) { return none }
  for earlier in @uses {
    if earlier is some(use) and not line_up(use.sizes, sizes) { return use }
  }

  panic("the longest is one of the earlier ones")
}

fn line_up(a: [Int], b: [Int]) -> Bool {
  claim result == (not disagree(a, b))

  a.ends_with(b) or b.ends_with(a)
}

// How many axes an array with this pattern has.
pub spec fn rank_of(items: [Item], ellipsis_rank: Int) -> Int {
  if items.any(item => is_bare_ellipsis(item)) {
    items.size - 1 + ellipsis_rank
  } else {
    items.size
  }
}

// Whether the shape has one axis for each item, besides those that the ellipsis covers.
spec fn has_rank(items: [Item], shape: [Int]) -> Bool {
  shape.size == rank_of(items, covered_by(items, shape).size)
}

// Whether every input has the right rank, and these are their ellipses.
pub spec fn are_ellipses_of(ellipses: Ellipses, patterns: [Pattern], shapes: [List<Int>]) -> Bool {
  are_first_ellipses(ellipses, patterns.size, patterns, shapes)
}

// The same, of the first `count` inputs.
spec fn are_first_ellipses(
  ellipses: Ellipses,
  count: Int,
  patterns: [Pattern],
  shapes: [List<Int>],
) -> Bool {
  at = longest_before(count, patterns, shapes)
  ellipses.uses.size == count <= patterns.size == shapes.size
    and (every input, use in ellipses.uses {
      has_rank(patterns[input].items, shapes[input])
        and is_ellipsis_of(use, input, patterns, shapes)
    })
    and ellipses.longest == (if at < 0 { none } else { ellipses.uses[at] })
    and every input in 0..at {
      covered_in(input, patterns, shapes).size < covered_in(at, patterns, shapes).size
    }
}

spec fn is_ellipsis_of(
  found: EllipsisUse?,
  input: Int,
  patterns: [Pattern],
  shapes: [List<Int>],
) -> Bool {
  pattern = patterns.get(input) else return false
  use = found else return not pattern.items.any(item => is_bare_ellipsis(item))
  use.input == input and is_real_ellipsis(use, patterns, shapes)
}
