// Finds a fair order for any number of inputs, by always combining the smallest array with the
// neighbor that costs least. Two arrays are neighbors if they share an axis.

must only panic explicitly

import ./layout { Axis, Layout }
import ./pairing { Count, Pairing, times }
import ./planner { Merge }
import ./solver { Sizes, size_of }

// An array can have any number of axes of size 0 or 1, so a cheap order can still take quadratic
// time to find and to write down. The search gives up once it has looked at this many axes.
const base_effort = 1_000_000
const effort_per_axis = 8

// An axis, and the remaining arrays that have it.
type Link { size: Int, is_in_output: Bool, holders: Set<Size> = Set() }

// A remaining array, whose axes are positions in `Network.links`.
type Node { axes: List<Size>, turn: Turn }

// The lowest goes first. An array with no neighbor waits, since it would only enlarge the others.
type Turn { is_alone: Bool, elements: Int, rank: Size, array: Size }

Turn is Ordered

type Network {
  links: List<Link> = [],
  nodes: Map<Size, Node> = Map(),
  // This also has the old turns of arrays that have since been combined.
  queue: Heap<Turn> = Heap(),
  effort_left: Int = base_effort,
}

// Returns none if it comes to an array that's too large, or runs out of effort.
pub fn good_order(layout: Layout, sizes: Sizes) -> List<Merge>? {
  var network = try Network.of(layout, sizes), merges = List<Merge>()
  for _ in 1..layout.inputs.size {
    turn = network.next_turn()
    partner = if turn.is_alone {
      network.next_turn().array
    } else {
      try network.cheapest_neighbor(turn.array)
    }

    merge = Merge.of(turn.array, partner)
    if not network.combine(merge) { return none }
    merges.push(merge)
  }

  merges
}

fn Network.of(layout: Layout, sizes: Sizes) -> Network? {
  output_axes = Set.of(layout.output.flatten())
  var network = Network {}, positions = Map<Axis, Size>(), inputs = List<List<Size>>()
  for input, groups in layout.inputs {
    var axes = List<Size>()
    for axis in groups.flatten() {
      position = positions.get_or_insert(axis, network.links.size)
      if position == network.links.size {
        network.links.push(Link { size: size_of(axis, sizes), is_in_output: output_axes.has(axis) })
      }

      network.link(position).holders.add(input)
      network.effort_left =
        network.effort_left.checked_add(effort_per_axis) else panic("the axes fit in memory")
      axes.push(position)
    }

    inputs.push(axes)
  }

  for input, axes in inputs {
    if not network.add(input, axes) { return none }
  }

  network
}

// Adds an array, less the axes that nothing else has. Returns false if it's too large.
fn Network.add(edit self, array: Size, axes: [Size]) -> Bool {
  kept = axes.filter(axis => @link(axis).is_in_output or @link(axis).holders.size > 1)
  var count: Count = 1
  for axis in kept { count = times(count, @link(axis).size) }
  elements = count else return false

  is_alone = kept.all(axis => @link(axis).holders.size == 1)
  turn = Turn { is_alone, elements, rank: kept.size, array }
  @nodes[array] = Node { axes: kept, turn }
  @queue.push(turn, (a, b) => a < b)
  true
}

fn Network.next_turn(edit self) -> Turn {
  while @queue.pop((a, b) => a < b) is some(turn) {
    if @nodes.get(turn.array)?.turn == turn { return turn }
  }

  panic("every remaining array has a turn")
}

// Only one neighbor is tried for each axis, since every array may have the same one.
fn Network.cheapest_neighbor(edit self, array: Size) -> Size? {
  neighbors = Set.of(@axes_of(array).filter_map(axis => @link(axis).other_holder(array)))
  var best: (i128, Size)? = none
  for neighbor in neighbors {
    if not @spend_effort(array, neighbor) { return none }
    cost = @pair(array, neighbor).figures()?.cost else continue
    if best is some((least, _)) and least <= cost { continue }
    best = (cost, neighbor)
  }

  (try best).1
}

fn Link.other_holder(self, array: Size) -> Size? {
  for holder in @holders {
    if holder != array { return holder }
  }

  none
}

fn Network.pair(self, left: Size, right: Size) -> Pairing {
  var paired = Pairing {}
  for axis in @axes_of_both(left, right) {
    link = @link(axis)
    (in_left, in_right) = (link.holders.has(left), link.holders.has(right))
    is_elsewhere = link.holders.size > (if in_left and in_right { 2 } else { 1 })
    paired.add(link.size, in_left, in_right, is_kept: link.is_in_output or is_elsewhere)
  }

  paired
}

// Returns false if the product is too large, or there's no effort left.
fn Network.combine(edit self, merge: Merge) -> Bool {
  if not @spend_effort(merge.into, merge.from) { return false }

  axes = @axes_of_both(merge.into, merge.from)
  for axis in axes {
    @link(axis).holders.swap_remove(merge.from)
    @link(axis).holders.add(merge.into)
  }

  _ = @nodes.swap_remove(merge.from)
  @add(merge.into, axes)
}

// Counts a look at two arrays, or returns false if there isn't enough effort left for one.
fn Network.spend_effort(edit self, left: Size, right: Size) -> Bool {
  effort = @axes_of(left).size + @axes_of(right).size
  if effort > @effort_left { return false }
  @effort_left -= effort
  true
}

fn Network.axes_of_both(self, left: Size, right: Size) -> List<Size> {
  @axes_of(left) + @axes_of(right).filter(axis => not @link(axis).holders.has(left))
}

fn Network.axes_of(self, array: Size) -> [Size] {
  (@nodes.get(array) else panic("only remaining arrays are combined")).axes
}

fn Network.link(self, axis: Size) -> edit Link {
  @links.get(axis) else panic("every axis has a link")
}
