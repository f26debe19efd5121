// What a layout has to be, for the claims of `lay_out`.

part of layout

// The axes that a term stands for.
pub spec fn term_axes(term: Term, ellipsis_rank: Size) -> [Axis] {
  match term.word {
    :name(name) => [:name(name)]
    :number(1) => []
    :number(size) => [:number(size, term.span.start)]
    :ellipsis => range_list(0, ellipsis_rank).map(index => Axis.ellipsis(ellipsis_rank - 1 - index))
  }
}

pub spec fn item_groups(item: Item, ellipsis_rank: Size) -> [[Axis]] {
  axes = item.terms.flat_map(term => term_axes(term, ellipsis_rank))
  if is_bare_ellipsis(item) { axes.map(axis => [axis]) } else { [axes] }
}

pub spec fn pattern_groups(items: [Item], ellipsis_rank: Size) -> [[Axis]] {
  items.flat_map(item => item_groups(item, ellipsis_rank))
}

// Whether each array has the groups that its pattern describes.
pub spec fn has_groups_of(layout: Layout, expression: Expression, shapes: [List<Int>]) -> Bool {
  longest = longest_covered(expression.inputs, shapes).size
  layout.inputs.size == expression.inputs.size
    and layout.output == pattern_groups(expression.output.items, longest)
    and every input, groups in layout.inputs {
      rank = covered_in(input, expression.inputs, shapes).size
      groups == pattern_groups(expression.inputs[input].items, rank)
    }
}

// Whether no given size, number or axis of an input is left out.
pub spec fn has_every_equation(
  layout: Layout,
  expression: Expression,
  shapes: [List<Int>],
  given: [(Str, Int)],
) -> Bool {
  has_known_equations(layout.equations, expression, given)
    and layout.inputs.size == shapes.size
    and every input, groups in layout.inputs {
      has_shape_equations(layout.equations, groups, shapes[input])
    }
}

pub spec fn has_known_equations(
  equations: [Equation],
  expression: Expression,
  given: [(Str, Int)],
) -> Bool {
  (every (name, size) in given { has_equation(equations, [:name(name)], size) })
    and (every input in expression.inputs { has_number_equations(equations, input.items) })
    and has_number_equations(equations, expression.output.items)
}

pub spec fn has_shape_equations(equations: [Equation], groups: [Group], shape: [Int]) -> Bool {
  groups.size == shape.size
    and every axis, group in groups { has_equation(equations, group, shape[axis]) }
}

pub spec fn has_number_equations(equations: [Equation], items: [Item]) -> Bool {
  every item in items {
    every term in item.terms { has_number_equation(equations, term) }
  }
}

pub spec fn has_number_equation(equations: [Equation], term: Term) -> Bool {
  if term.word is :number(size) {
    has_equation(equations, [:number(size, term.span.start)], size)
  } else {
    true
  }
}

pub spec fn has_equation(equations: [Equation], axes: [Axis], size: Int) -> Bool {
  any each in equations { each.axes == axes and each.size == size }
}

// Whether each equation says just what its source does.
pub spec fn has_only_true_equations(
  layout: Layout,
  expression: Expression,
  shapes: [List<Int>],
  given: [(Str, Int)],
) -> Bool {
  every each in layout.equations { is_true(each, expression.inputs, shapes, given) }
}

pub spec fn is_true(
  each: Equation,
  inputs: [Pattern],
  shapes: [List<Int>],
  given: [(Str, Int)],
) -> Bool {
  :input(place) = each.source else return is_true_of_any_shape(each, given)
  pattern = inputs.get(place.input) else return false
  shape = shapes.get(place.input) else return false
  ellipsis_rank = covered_by(pattern.items, shape).size
  group = pattern_groups(pattern.items, ellipsis_rank).get(place.axis) else return false
  describes(each, place.input, place.axis, group, pattern.items, shape, ellipsis_rank)
}

pub spec fn is_true_of_any_shape(each: Equation, given: [(Str, Int)]) -> Bool {
  is_number_equation(each)
    or (each.source is :given
      and any (name, size) in given { each.axes == [:name(name)] and each.size == size })
}

pub spec fn is_number_equation(each: Equation) -> Bool {
  each.source is :number(_) and each.axes is [:number(size, _)] and each.size == size
}

// Whether there's one equation for each of these axes of an input, in order.
spec fn describe_input(
  equations: [Equation],
  input: Int,
  groups: [Group],
  pattern: Pattern,
  shape: [Int],
  ellipsis_rank: Size,
) -> Bool {
  equations.size == groups.size and every axis, group in groups {
    describes(equations[axis], input, axis, group, pattern.items, shape, ellipsis_rank)
  }
}

// Whether the equation is about this axis of this input, and points to the item that stands for it.
pub spec fn describes(
  each: Equation,
  input: Int,
  axis: Int,
  group: [Axis],
  items: [Item],
  shape: [Int],
  ellipsis_rank: Size,
) -> Bool {
  :input(place) = each.source else return false
  place.input == input
    and place.axis == axis
    and each.axes == group
    and shape.get(axis) == each.size
    and any item in items {
      item.span == place.span and item_groups(item, ellipsis_rank).has(group)
    }
}

pub proof fn count_groups(items: [Item], ellipsis_rank: Size) {
  require has_one_ellipsis_at_most(items)
  claim pattern_groups(items, ellipsis_rank).size == rank_of(items, ellipsis_rank)

  last = items.last() else return
  count_groups(items[..items.size - 1], ellipsis_rank)
  prove item_groups(last, ellipsis_rank).size
    == if is_bare_ellipsis(last) { ellipsis_rank } else { 1 }
}
