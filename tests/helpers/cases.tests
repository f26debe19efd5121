// Writes random expressions, and remembers what each part means and where it was put. So a test
// knows the right answer without calling anything in the package.

import axes { Order, Span }
import random

// An axis is a position in `labels` and `sizes`. The names come first, then the axes that the
// longest ellipsis covers, and then the numbers.
pub data Case {
  expression: Text = "",
  labels: List<Text>,
  sizes: List<Int>,
  covered: List<Int>,
  inputs: List<Pattern> = [],
  output: Pattern = Pattern { items: [], span: Span { start: 0, end: 0 } },
  given: List<Int> = [],
}

// Its ellipsis lacks the first `missing` of the covered axes.
pub data Pattern { items: List<Item>, span: Span, missing: Int = 0 }

pub data Item { terms: List<Term>, is_bare: Bool, span: Span }
pub data Term { axis: Int, span: Span }

pub const names: List<Text> = ["a", "A", "b_2", "é", "幅"]

// A term has this in place of an axis.
pub const ellipsis = -1

const most_inputs = 6
const most_numbers = 4

// With `are_arrays_alike`, the arrays seldom differ in their axes, and nearly all have an ellipsis.
pub fn random_case(
  seed: u32,
  may_share_numbers: Bool = false,
  are_arrays_alike: Bool = false,
) -> Case {
  var rng = random.new(seed)
  covered = List.filled_by(rng.below(3), at => names.size + at)
  var case = Case {
    labels: names + covered.map(axis => "...[{axis - names.size}]"),
    sizes: List.filled_by(names.size + covered.size, _ => random_size(edit rng)),
    covered,
  }

  input_count = 1 + rng.below(if rng.chance(0.75) { 3 } else { most_inputs })
  arrays = if are_arrays_alike {
    case.choose_alike_axes(edit rng, input_count)
  } else {
    case.choose_axes(edit rng, input_count, may_share_numbers)
  }

  for input, array in arrays[..input_count] {
    if input > 0 { case.expression.add(",") }
    pattern = case.write_pattern(edit rng, array, is_output: false)
    case.inputs.push(pattern)
  }

  case.expression.add("->")
  case.output = case.write_pattern(edit rng, arrays[input_count], is_output: true)
  case.given = case.used().filter(axis => is_name(axis) and rng.chance(0.6))
  case.shorten_ellipses(edit rng)
  case
}

// One input keeps every covered axis, and each of the others may lose some.
fn Case.shorten_ellipses(edit self, edit rng: random.Rng) {
  holders = List
    .filled_by(@inputs.size, input => input)
    .filter(input => @inputs[input].items.any(item => item.is_ellipsis()))
  longest = rng.choice(holders) else return
  for input in holders {
    if input != longest { @inputs[input].missing = rng.below(@covered.size + 1) }
  }
}

// An expression in which each name is in a group with earlier ones, so that its size takes a chain
// of divisions to find. Two more groups then use the names again.
pub fn random_chain(seed: u32) -> Case {
  var rng = random.new(seed)
  var case = Case { labels: names, sizes: names.map(_ => random_size(edit rng)), covered: [] }
  var order = List.filled_by(names.size, axis => axis), groups = List<List<Int>>()
  rng.shuffle(edit order)
  for at in 0..order.size + 2 {
    var group = order.first_items(at).filter(_ => rng.chance(0.4))
    if order.get(at) is some(axis) {
      if rng.chance(0.2) {
        case.given.push(axis)
        continue
      }

      group.push(axis)
    }

    if rng.chance(0.2) { group.push(case.add_number(1 + at)) }
    groups.push(group)
  }

  rng.shuffle(edit groups)
  for input, group in groups {
    if input > 0 { case.expression.add(",") }
    start = case.expression.size
    terms = case.write_group(edit rng, group)
    span = Span { start, end: case.expression.size }
    case.inputs.push(Pattern { items: [Item { terms, is_bare: false, span }], span })
  }

  case.expression.add("-> ")
  case.output = case.write_names(order)
  case
}

// An expression with only bare names, each in two or three arrays, so that the order matters more.
pub fn random_network(seed: u32, input_count: Int, axis_count: Int, choices: [Int]) -> Case {
  var rng = random.new(seed)
  var case = Case {
    labels: List.filled_by(axis_count, axis => "x{axis}"),
    sizes: List.filled_by(axis_count, _ => choices[rng.below(choices.size)]),
    covered: [],
  }

  // The last array is the output.
  var arrays = List.filled(input_count + 1, List<Int>())
  var holders = List.filled_by(arrays.size, array => array)
  for axis in 0..axis_count {
    rng.shuffle(edit holders)
    for array in holders.first_items(if rng.chance(0.8) { 2 } else { 3 }) {
      arrays[array].push(axis)
    }
  }

  for edit array in arrays { rng.shuffle(edit array) }
  for input, array in arrays[..input_count] {
    if input > 0 { case.expression.add(", ") }
    pattern = case.write_names(array)
    case.inputs.push(pattern)
  }

  case.expression.add("-> ")
  case.output = case.write_names(arrays[input_count])
  case
}

fn Case.write_names(edit self, chosen: [Int]) -> Pattern {
  start = @expression.size
  var items = List<Item>()
  for axis in chosen {
    span = Span { start: @expression.size, end: @expression.size + @labels[axis].size }
    @expression.add("{@labels[axis]} ")
    items.push(Item { terms: [Term { axis, span }], is_bare: true, span })
  }

  Pattern { items, span: Span { start, end: items.last()?.span.end else start } }
}

fn random_size(edit rng: random.Rng) -> Int { [0, 1, 1, 2, 2, 2, 2, 2, 3, 3, 3, 3][rng.below(12)] }

// Returns the axes of each input, and then those of the output.
fn Case.choose_axes(
  edit self,
  edit rng: random.Rng,
  input_count: Int,
  may_share_numbers: Bool,
) -> List<List<Int>> {
  var arrays = List<List<Int>>()
  for array in 0..=input_count {
    var chosen = List.filled_by(names.size, axis => axis).filter(_ => rng.chance(0.55))
    may_have_ellipsis = array < input_count or arrays.flatten().has(ellipsis)
    if may_have_ellipsis and rng.chance(0.5) { chosen.push(ellipsis) }
    arrays.push(chosen)
  }

  var array_with = Map<Int, Int>()
  for _ in 0..rng.below(most_numbers + 1) {
    var size = random_size(edit rng)
    array = rng.below(arrays.size)

    // Two arrays can't share a number other than 1, so take the next that no other array has.
    while size != 1 and array_with.get(size) is some(other) and other != array { size += 1 }
    if not may_share_numbers { array_with[size] = array }
    arrays[array].push(@add_number(size))
  }

  for edit array in arrays { rng.shuffle(edit array) }
  arrays
}

fn Case.choose_alike_axes(edit self, edit rng: random.Rng, input_count: Int) -> List<List<Int>> {
  common = List.filled_by(names.size, axis => axis).filter(_ => rng.chance(0.4)) + [ellipsis]
  var arrays = List.filled(input_count + 1, common)

  // The first input keeps its ellipsis, since the output can't be alone in having one.
  if rng.chance(0.3) {
    _ = arrays[1 + rng.below(input_count)].remove(rng.below(common.size))
  }

  for size in [1, 2] {
    if rng.chance(0.2) { arrays[rng.below(arrays.size)].push(@add_number(size)) }
  }

  for edit array in arrays { rng.shuffle(edit array) }
  arrays
}

// Returns the number's axis.
fn Case.add_number(edit self, size: Int) -> Int {
  @sizes.push(size)
  @labels.push("{size}")
  @sizes.size - 1
}

fn Case.write_pattern(
  edit self,
  edit rng: random.Rng,
  take left: List<Int>,
  is_output: Bool,
) -> Pattern {
  var items = List<Item>()
  while not left.is_empty() {
    var count = min([0, 1, 1, 1, 1, 2, 2, 3, 4][rng.below(9)], left.size)
    if not is_output and left.last_items(count).has(ellipsis) { count = 1 }
    group = left.split_off(left.size - count)
    is_bare = count == 1 and ((group == [ellipsis] and not is_output) or rng.chance(0.8))

    @write_gap(edit rng)
    if is_bare {
      term = @write_term(edit rng, group[0])
      items.push(Item { span: term.span, terms: [term], is_bare })
    } else {
      start = @expression.size
      terms = @write_group(edit rng, group)
      items.push(Item { terms, is_bare, span: Span { start, end: @expression.size } })
    }
  }

  @write_gap(edit rng)
  start = items.first()?.span.start else @expression.size
  Pattern { items, span: Span { start, end: items.last()?.span.end else start } }
}

// Writes the axes in parentheses, with more parentheses around some runs of them.
fn Case.write_group(edit self, edit rng: random.Rng, group: [Int]) -> List<Term> {
  var terms = List<Term>()
  @expression.add("(")
  while terms.size < group.size {
    rest = group[terms.size..]
    if rng.chance(0.25) {
      @write_gap(edit rng)
      count = rng.below(rest.size + 1)
      terms += @write_group(edit rng, rest[..count])
    } else {
      terms.push(@write_term(edit rng, rest[0]))
    }
  }

  @write_gap(edit rng)
  @expression.add(")")
  terms
}

fn Case.write_term(edit self, edit rng: random.Rng, axis: Int) -> Term {
  // Two words need a space between them.
  last = @expression.bytes.last() else ' '
  if axis != ellipsis and not " \t\n(),.".has(last) and last != '>' { @expression.add(" ") }

  start = @expression.size
  if @is_number(axis) and rng.chance(0.1) { @expression.add("0") }
  word = if axis == ellipsis { "..." } else { copy @labels[axis] }
  @expression.add(word)
  Term { axis, span: Span { start, end: @expression.size } }
}

fn Case.write_gap(edit self, edit rng: random.Rng) {
  @expression.add(["", "", "", " ", " ", " ", "\t", " \n"][rng.below(8)])
}

pub fn is_name(axis: Int) -> Bool { 0 <= axis < names.size }

pub fn Case.is_number(self, axis: Int) -> Bool { axis >= names.size + @covered.size }

pub fn Item.is_ellipsis(self) -> Bool { @is_bare and @terms[0].axis == ellipsis }

pub fn Pattern.terms(self) -> List<Term> { @items.flat_map(item => item.terms) }

pub fn Case.covered_by(self, pattern: Pattern) -> List<Int> { @covered[pattern.missing..] }

// The axes that are packed into each axis of an array.
pub fn Case.groups(self, pattern: Pattern) -> List<List<Int>> {
  covered = @covered_by(pattern)
  pattern.items.flat_map(item => {
    packed = item.terms.flat_map(term => if term.axis == ellipsis { covered } else { [term.axis] })
    if item.is_ellipsis() { packed.map(axis => List.filled(1, axis)) } else { [packed] }
  })
}

pub fn Case.shape(self, pattern: Pattern) -> List<Int> {
  @groups(pattern).map(group => product(group.map(axis => @sizes[axis])))
}

pub fn Case.shapes(self) -> List<List<Int>> { @inputs.map(pattern => @shape(pattern)) }

// Whether every input is written with just the output's axes, ignoring 1.
pub fn Case.only_rearranges(self) -> Bool {
  written = (@inputs + [@output]).map(pattern => {
    pattern.terms().map(term => term.axis).filter(axis => not @is_one(axis)).sorted()
  })

  written.all(each => each == written[0])
}

pub fn Case.is_one(self, axis: Int) -> Bool { @is_number(axis) and @sizes[axis] == 1 }

pub fn Case.used(self) -> List<Int> {
  Set.of((@inputs + [@output]).flat_map(pattern => @groups(pattern).flatten())).keys()
}

// The same case with every name's size given, so that none is missing or ambiguous.
pub fn Case.with_every_size(self) -> Case { Case { ..self, given: @used().filter(is_name) } }

pub fn Case.given_sizes(self) -> List<(Str, Int)> {
  @given.map(axis => (@labels[axis][..], @sizes[axis]))
}

pub fn Case.plan(
  self,
  shapes: [List<Int>],
  limit: Int? = none,
  order: Order = :left_to_right,
) -> axes.Plan {
  axes.plan(@expression, shapes, @given_sizes(), limit, order)
}

pub fn product(numbers: [Int]) -> Int {
  var result = 1
  for number in numbers { result *= number }
  result
}

// Returns none if the product doesn't fit in an Int.
pub fn exact_product(sizes: [Int]) -> Int? {
  if sizes.has(0) { return 0 }
  var result = 1
  for size in sizes { result = try result.checked_mul(size) }
  result
}

// How an error should be explained. An empty span marks the character that follows it.
pub fn underlined(message: Str, expression: Str, spans: [Span]) -> Text {
  var marks = "", at = 0
  for c in "{expression} ".chars {
    is_marked = spans.any(span => at == span.start or span.start <= at < span.end)
    marks.add((if is_marked { "^" } else { " " }).repeat(if c == '幅' { 2 } else { 1 }))
    at += c.utf8_size()
  }

  line = expression.replace("\t", " ").replace("\n", " ")
  "{message}\n  {line.trim_end()}\n  {marks}".trim_end()
}

// Tries every four shapes with up to three axes of size 1 or 2, on inputs that are just an
// ellipsis.
pub fn each_four_ellipses(check: fn(Str, [List<Int>])) {
  var shapes = List<List<Int>>()
  for rank in 0..=3 {
    for bits in 0..(1 << rank) {
      shapes.push(List.filled_by(rank, axis => 1 + (bits >> axis) % 2))
    }
  }

  pairs = shapes.flat_map(a => shapes.map(b => (a, b)))
  for (a, b) in pairs {
    for (c, d) in pairs { check("..., ..., ..., ... -> ...", [a, b, c, d]) }
  }
}
