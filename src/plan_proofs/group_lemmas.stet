// Lemmas that tie a layout's groups to the pattern that they came from: which axes they have, and
// what shape they make.

part of plan_proofs

spec fn has_axis(items: [Item], rank: Size, axis: Axis) -> Bool {
  any item in items {
    any term in item.terms { is_axis_of(term, rank, axis) }
  }
}

spec fn is_axis_of(term: Term, rank: Size, axis: Axis) -> Bool {
  match axis {
    :name(name) => term.word == :name(name)
    :number(size, start) => term.word == :number(size) and size != 1 and start == term.span.start
    :ellipsis(index) => term.word is :ellipsis and index < rank
  }
}

proof fn axes_of_groups(items: [Item], rank: Size, axis: Axis) {
  claim pattern_groups(items, rank).any(group => group.has(axis)) == has_axis(items, rank, axis)

  last = items.last() else return
  axes_of_groups(items[..items.size - 1], rank, axis)
  axes_of_item(last, rank, axis)
}

proof fn axes_of_item(item: Item, rank: Size, axis: Axis) {
  claim item_groups(item, rank).any(group => group.has(axis))
    == item.terms.any(term => is_axis_of(term, rank, axis))

  prove every term in item.terms {
    term_axes(term, rank).has(axis) == is_axis_of(term, rank, axis)
  } by {
    if term.word is :ellipsis and axis is :ellipsis(index) and index < rank {
      prove term_axes(term, rank)[rank - 1 - index] == axis
    }
  }
}

proof fn place_of_ellipsis(items: [Item], rank: Size, start: Int, index: Size) {
  require items.find_where(item => is_bare_ellipsis(item)) == start, index < rank
  claim pattern_groups(items, rank).get(start + rank - 1 - index) == [Axis.ellipsis(index)]

  before = items[..items.size - 1]
  prove pattern_groups(items, rank)
    == pattern_groups(before, rank) + item_groups(items[before.size], rank)
  if start < before.size { place_of_ellipsis(before, rank, start, index) }
}

// Whether `size_of` gives each axis of these terms the size that's written for it.
spec fn agrees(
  size_of: fn(Axis) -> Int,
  terms: [Term],
  sizes: Map<Text, Int>,
  covered: [Int],
) -> Bool {
  is_countable(covered)
    and (every index in 0..covered.size { size_of(:ellipsis(index)) == from_end(covered, index) })
    and every term in terms {
      match term.word {
        :name(name) => size_of(:name(name)) == (sizes.get(name) else 1)
        :number(size) => size_of(:number(size, term.span.start)) == size
        :ellipsis => true
      }
    }
}

proof fn shape_of_groups(
  items: [Item],
  size_of: fn(Axis) -> Int,
  sizes: Map<Text, Int>,
  covered: [Int],
) {
  require is_countable(covered), every item in items { agrees(size_of, item.terms, sizes, covered) }
  claim pattern_groups(items, covered.size).map(group => product(group.map(size_of)))
    == shape_of(items, sizes, covered)

  last = items.last() else return
  before = items[..items.size - 1]
  shape_of_groups(before, size_of, sizes, covered)
  size_of_group(last.terms, size_of, sizes, covered)
  prove pattern_groups(items, covered.size)
    == pattern_groups(before, covered.size) + item_groups(last, covered.size)
  prove item_groups(last, covered.size).map(group => product(group.map(size_of)))
    == if is_bare_ellipsis(last) { covered } else { [group_size(last.terms, sizes, covered)] }
}

proof fn size_of_group(
  terms: [Term],
  size_of: fn(Axis) -> Int,
  sizes: Map<Text, Int>,
  covered: [Int],
) {
  require agrees(size_of, terms, sizes, covered)
  claim product(terms.flat_map(term => term_axes(term, covered.size)).map(size_of))
    == group_size(terms, sizes, covered)

  last = terms.last() else return
  before = terms[..terms.size - 1]
  size_of_group(before, size_of, sizes, covered)
  head = before.flat_map(term => term_axes(term, covered.size)).map(size_of)
  tail = term_axes(last, covered.size).map(size_of)
  prove if last.word is :ellipsis { tail == covered }
  prove product(tail) == word_size(last.word, sizes, covered)
  prove terms.flat_map(term => term_axes(term, covered.size)).map(size_of) == head + tail
  product_of_join(head, tail)
}
