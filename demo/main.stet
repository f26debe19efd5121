// Plans a few expressions, and carries them out with the array library in grid.stet.

import axes
import ./grid { Grid, carry_out }

fn show(title: Str, expression: Str, inputs: [Grid], given: [(Str, Int)] = []) {
  Console.print("{title}: {expression}")
  plan = axes.plan(expression, inputs.map(input => input.shape), given) catch e {
    Console.print(e.explain(expression))
    return
  }

  for step in plan.steps { Console.print("  {step}") }

  Console.print("  result {plan.output_shape}: {carry_out(plan, inputs).elements}\n")
}

fn main() {
  image = Grid { shape: [2, 4], elements: [1, 2, 3, 4, 5, 6, 7, 8] }
  weights = Grid { shape: [4], elements: [1, 0, 0, 10] }

  show("Cut into tiles", "h (tile w) -> tile h w", [image], [("w", 2)])
  show("Add up 2 by 2 blocks", "(h 2) (w 2) -> h w", [image])
  show("Weigh each row", "... w, w -> ...", [image, weights])
  show("Repeat each weight", "w -> (w 2)", [weights])
  show("Weigh the wrong axis", "h w, h -> w", [image, weights])
}
