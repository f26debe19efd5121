# axes

A Stet package that turns an expression such as `batch (h w) c -> batch c h w` and the shapes of some arrays into a checked list of steps. It works out every size and the output's shape. It never sees an element, so any array library can carry out the steps.

Add it to your project with `stet add PATH/TO/THIS/FOLDER local/axes`, and then:

```stet
import local/axes

fn main() {
  // The shapes can't tell how 20 splits into h and w, so h is given.
  plan = axes.plan("batch (h w) c -> batch c h w", [[8, 20, 3]], [("h", 4)])
  Console.print("w is {plan.sizes["w"]}, and the output is {plan.output_shape}")
  for step in plan.steps { Console.print("{step}") }

  expression = "row mid, mid col -> row col"
  _ = axes.plan(expression, [[2, 3], [4, 5]]) catch e { Console.print(e.explain(expression)) }
}
```
```text
w is 5, and the output is [8, 3, 4, 5]
array 0: reshape to [8, 4, 5, 3]
array 0: transpose([0, 3, 1, 2]) to [8, 3, 4, 5]
mid is 3 in axis 1 of input 0, but 4 in axis 0 of input 1
  row mid, mid col -> row col
      ^^^  ^^^
```

A failure is an `axes.Error`, with a case for each kind of fault (src/errors.stet). `spans()` gives its places in the expression, in bytes.

## The notation
| Expression | Meaning |
|-|-|
| `h w c -> c h w` | Moves axes. |
| `(h w) c -> h w c` | Splits an axis. All but one of its sizes have to be given, or follow from other axes. |
| `h w c -> (h w) c` | Merges axes. The last one in a group varies fastest. |
| `... c -> c (...)` | An ellipsis stands for the remaining axes, if there are any. |
| `h w c -> h w` | Sums over the axes that the output lacks. |
| `h w -> h w c` | Repeats along an axis that no input has. Its size has to be given. |
| `(h 2) w -> h (w 3)` | A number is an axis with no name, so an input's is summed and the output's is repeated. |
| `h w -> h 1 w ()` | `1` and `()` add or drop an axis of size 1. |
| `i j, j k -> i k` | Several inputs are multiplied, as in einsum. |

## Carrying out a plan
Put the inputs in a list. Each step replaces `arrays[step.array]` with an array of shape `step.shape`, and at the end `arrays[0]` is the output. demo/grid.stet does this for plain lists of numbers, and demo/main.stet is a program that uses it.

| `step.action` | In NumPy's terms |
|-|-|
| `:reshape` | `a.reshape(step.shape)` |
| `:transpose(order)` | `a.transpose(order)` |
| `:sum(axes)` | `a.sum(tuple(axes))` |
| `:repeat` | `broadcast_to(a, step.shape)` |
| `:multiply(other)` | `a * arrays[other]` |
| `:matmul(other)` | `a @ arrays[other]` |

Inputs are combined from left to right, with no search for a cheaper order, so put those that share axes next to each other.

## What's proved
- A plan with no `sum`, `matmul` or `repeat` has as many elements in its output as in each input.
- The solver only succeeds if one size for each axis meets every given size and every axis of every input. Reading those from the expression and the shapes is only tested.
- A group's last unknown size is the only one that multiplies out exactly, and the division is only refused when no size fits or every size does. That a group waits until it has just one unknown is only tested.
- Element counts are exact, and never wrap around.
- No expression or shape makes planning loop forever.

**Checked on every call:** each step fits the arrays that it's applied to, every input is used once, and the last step leaves the output's shape. A plan that failed this check would be a bug, and panics.

**Only tested:** parsing, the errors and the places that they point to, that a plan is found whenever the sizes can be, and that its output shape and its elements are the ones that the expression describes. tests/model.tests compares thousands of random expressions with a direct evaluation, and test/large.stet plans expressions with 100,000 axes.
