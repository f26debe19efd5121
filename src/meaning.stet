// What an expression says about sizes and shapes, for the claims of `plan`. It's worded from the
// notation alone, and calls none of the code that it judges.

import ./shapes { product }
import ./syntax { Expression, Item, Pattern, Word }

// The sizes of the axes that the ellipsis stands for, in the first input that has one.
pub spec fn covered_sizes(inputs: [Pattern], shapes: [List<Int>]) -> [Int] {
  input =
    inputs.find_where(pattern => pattern.items.any(item => is_bare_ellipsis(item))) else return []
  items = inputs[input].items
  shape = shapes.get(input) else return []
  start = items.find_where(item => is_bare_ellipsis(item)) else return []
  end = shape.size - (items.size - start - 1)
  if start <= end { shape[start..end] } else { [] }
}

pub spec fn is_bare_ellipsis(item: Item) -> Bool {
  not item.is_group and item.terms.any(term => term.word is :ellipsis)
}

pub spec fn mentions(items: [Item], word: Word) -> Bool {
  any item in items {
    any term in item.terms { term.word == word }
  }
}

pub spec fn has_name(expression: Expression, name: Text) -> Bool {
  mentions(expression.output.items, :name(name))
    or any input in expression.inputs { mentions(input.items, :name(name)) }
}
