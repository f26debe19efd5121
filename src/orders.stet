// Chooses the order in which a plan combines its inputs. A search only proposes one, which is then
// judged by the steps that it really takes.

must only panic explicitly

import ./errors { Error, OverLimit }
import ./figures { Figures, cost_of, is_peak_of, measure }
import ./full_search
import ./layout { Layout }
import ./planner { Merge, needs_no_sum_or_repeat }
import ./quick_search
import ./solver { Sizes, solved_shape }
import ./steps { Step, has_no_sum_or_repeat, is_valid }

pub type Order = left_to_right | cheapest

// A call whose sizes have all been found.
pub data Problem { input_shapes: [List<Int>], layout: read Layout, sizes: read Sizes }

pub data Candidate { steps: List<Step>, output_shape: List<Int>, figures: Figures }

// What holds of a plan in any order.
pub spec fn Problem.is_solved_by(self, candidate: Candidate) -> Bool {
  is_valid(@input_shapes, candidate.steps, candidate.output_shape)
    and candidate.output_shape == solved_shape(@layout.output, @sizes)
    and candidate.figures.cost == cost_of(@input_shapes, candidate.steps)
    and is_peak_of(candidate.figures.peak, @input_shapes, candidate.steps)
    and if needs_no_sum_or_repeat(@layout, @sizes) { has_no_sum_or_repeat(candidate.steps) }
}

pub fn Problem.choose(self, order: Order, limit: Int?) -> Candidate fails Error {
  claim if succeeds { @is_solved_by(result) }
  claim succeeds or fails :too_large(_) | :over_limit(_)
  claim if succeeds and limit is some(most) { result.figures.peak <= most }
  claim if fails :over_limit(over) { limit == over.limit and over.needed > over.limit }
  claim if fails :over_limit(over) {
    over.may_need_less == (order is :cheapest and not @can_try_every_order())
  }

  // No order does worse than left to right, when that's allowed.
  claim if @left_to_right() returns plain
      and (if limit is some(most) { plain.figures.peak <= most }) {
    succeeds and result.figures.cost <= plain.figures.cost
  }

  best = match order {
    :left_to_right => @left_to_right()
    :cheapest => @cheapest(limit)
  }

  if limit is some(most) and best.figures.peak > most {
    may_need_less = order is :cheapest and not @can_try_every_order()
    fail :over_limit(OverLimit { limit: most, needed: best.figures.peak, may_need_less })
  }

  best
}

fn Problem.left_to_right(self) -> Candidate fails Error {
  @follow(planner.left_to_right(@layout.inputs.size))
}

// Left to right wins a tie, and it's the one to fail if both are too large.
fn Problem.cheapest(self, limit: Int?) -> Candidate fails Error {
  found = @search(limit) else return @left_to_right()
  plain = @left_to_right() catch :too_large(_) { return found }
  if found.figures.is_better_than(plain.figures, limit) { found } else { plain }
}

fn Problem.search(self, limit: Int?) -> Candidate? fails Error {
  merges = if @can_try_every_order() {
    try full_search.best_order(@layout, @sizes, limit)
  } else {
    try quick_search.good_order(@layout, @sizes)
  }

  @follow(merges) catch :too_large(_) { return none }
}

fn Problem.can_try_every_order(self) -> Bool { @layout.inputs.size <= full_search.most_inputs }

fn Problem.follow(self, merges: [Merge]) -> Candidate fails Error {
  claim if succeeds { @is_solved_by(result) }
  claim succeeds or fails :too_large(_)

  (chosen, output_shape) = planner.choose_steps(@layout, @sizes, merges)
  if not is_valid(@input_shapes, chosen, output_shape) {
    panic("the plan's steps don't fit together")
  }

  measured = measure(@input_shapes, chosen)
  Candidate { steps: chosen, output_shape, figures: measured }
}
