// Changes some sizes of a random case, and lists what the call then says about its axes.

import axes { InputAxis, Source, Span }
import random
import ./cases { Case, is_name, names }

pub data Call { case: Case, shapes: List<List<Int>>, given: List<(Int, Int)> }

// One place that says what some axes' sizes multiply to.
pub data Fact { group: List<Int>, size: Int, source: Source }

pub fn damaged_call(seed: u32, take case: Case) -> Call {
  var rng = random.new(seed ^ 0x5eed)
  var shapes = case.shapes(), given = case.given.map(axis => (axis, case.sizes[axis]))
  for _ in 0..rng.below(4) {
    size = if rng.chance(0.05) { -1 - rng.below(3) } else { rng.below(13) }
    input = rng.below(shapes.size)
    if rng.chance(0.7) and not shapes[input].is_empty() {
      at = rng.below(shapes[input].size)
      shapes[input][at] = size
    } else if rng.choice(case.used().filter(is_name)) is some(axis) {
      if rng.chance(0.7) { given.retain(pair => pair.0 != axis) }
      given.push((axis, size))
    }
  }

  Call { case, shapes, given }
}

pub fn Call.plan(self) -> axes.Plan {
  axes.plan(@case.expression, @shapes, @given.map(((axis, size)) => (names[axis][..], size)))
}

pub fn Call.facts(self) -> List<Fact> {
  var facts = @given.map(((axis, size)) => Fact { group: [axis], size, source: :given })
  for pattern in @case.inputs + [@case.output] {
    for term in pattern.terms().filter(term => @case.is_number(term.axis)) {
      size = @case.sizes[term.axis]
      facts.push(Fact { group: [term.axis], size, source: :number(term.span) })
    }
  }

  for input, pattern in @case.inputs {
    spans = pattern.items.flat_map(item => {
      List.filled(if item.is_ellipsis() { @case.covered_by(pattern).size } else { 1 }, item.span)
    })

    for axis, group in @case.groups(pattern) {
      facts.push(Fact {
        group: group.filter(each => not @case.is_one(each)),
        size: @shapes[input][axis],
        source: :input(InputAxis { input, axis, span: spans[axis] }),
      })
    }
  }

  facts
}

pub fn divides(part: Int, whole: Int) -> Bool {
  if part == 0 { whole == 0 } else { whole % part == 0 }
}

pub fn worded(source: Source) -> Text {
  if source is :input(place) {
    "axis {place.axis} of input {place.input}"
  } else {
    "the given sizes"
  }
}

pub fn places(sources: [Source]) -> List<Span> {
  sources.filter_map(source => match source {
    :input(place) => some(place.span)
    :number(span) => some(span)
    :given => none
  })
}
