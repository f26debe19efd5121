// Finds the best of all the orders in which a few inputs can be combined.

must only panic explicitly

import ./figures { Figures, add_costs }
import ./layout { Axis, Layout }
import ./pairing { Count, Pairing, times }
import ./planner { Merge }
import ./solver { Sizes, size_of }

// Each further input would triple the pairs to compare.
pub const most_inputs = 10

// A set of arrays, with a bit for each input and then one for the output.
type Arrays = Int

// The best way that's known to combine some of the inputs, whose product ends in `array`. Its peak
// is that of the products alone, since the other arrays are the same in every order.
type Route { array: Size, merges: List<Merge>, figures: Figures }

// Returns the order that's best by `Figures.is_better_than`, or none if they're all too large.
pub fn best_order(layout: Layout, sizes: Sizes, limit: Int?) -> List<Merge>? {
  proved require layout.inputs.size <= most_inputs

  bundles = bundle_axes(layout, sizes)
  var routes = Map<Arrays, Route>()
  for input in 0..layout.inputs.size {
    routes[1 << input] = Route { array: input, merges: [], figures: Figures { cost: 0, peak: 0 } }
  }

  // A product's axes depend on which inputs it's made from, and not on their order. So the best
  // route for a set is made from the best routes for two parts of it, which are smaller numbers.
  everything = (1 << layout.inputs.size) - 1
  for inputs in 1..=everything {
    if best_split(inputs, routes, bundles, limit) is some(route) { routes[inputs] = route }
  }

  routes.get(everything)?.merges
}

fn best_split(
  inputs: Arrays,
  routes: Map<Arrays, Route>,
  bundles: Map<Arrays, Count>,
  limit: Int?,
) -> Route? {
  var best: Route? = none
  for some_inputs in 1..=inputs / 2 {
    if (some_inputs & inputs) != some_inputs { continue }
    other_inputs = inputs ^ some_inputs
    left = routes.get(some_inputs) else continue
    right = routes.get(other_inputs) else continue
    last = pair(some_inputs, other_inputs, bundles).figures() else continue
    total = Figures {
      cost: add_costs(add_costs(left.figures.cost, right.figures.cost), last.cost),
      peak: max(max(left.figures.peak, right.figures.peak), last.peak),
    }

    if best is some(known) and not total.is_better_than(known.figures, limit) { continue }
    merge = Merge.of(left.array, right.array)
    best = Route { array: merge.into, merges: left.merges + right.merges + [merge], figures: total }
  }

  best
}

fn pair(left: Arrays, right: Arrays, bundles: Map<Arrays, Count>) -> Pairing {
  var paired = Pairing {}
  for holders, size in bundles {
    paired.add(
      size,
      in_left: (holders & left) != 0,
      in_right: (holders & right) != 0,
      is_kept: (holders & ~(left | right)) != 0,
    )
  }

  paired
}

// Multiplies together the axes that are in just the same arrays, since no order parts them. That
// leaves some 2,000 at most, however many there were.
fn bundle_axes(layout: Layout, sizes: Sizes) -> Map<Arrays, Count> {
  proved require layout.inputs.size <= most_inputs

  var holders_of = Map<Axis, Arrays>()
  for array, groups in layout.inputs + [layout.output] {
    for axis in groups.flatten() { holders_of.get_or_insert(axis, 0) |= 1 << array }
  }

  var bundles = Map<Arrays, Count>()
  for axis, holders in holders_of {
    edit size = bundles.get_or_insert(holders, 1)
    size = times(size, size_of(axis, sizes))
  }

  bundles
}
