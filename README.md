# axes

This Stet package is for code that handles arrays of many dimensions, such as images, signals and tables. You describe a change by naming the axes, as in `batch (h w) c -> batch c h w`, and pass the arrays' shapes. The package works out every size and the output's shape, and returns a checked list of reshapes, transposes, sums and products. It never sees an element, so any array library can carry out the steps.

## A first plan
Make a project, and add the package to it.

```sh
stet new user tool empty
cd user
stet add PATH/TO/THIS/FOLDER local/axes
```

Put this in src/main.stet, and run `stet run src/main.stet`.

```stet
import local/axes

fn main() {
  // The shapes can't tell how 20 splits into h and w, so h is given.
  plan = axes.plan("batch (h w) c -> batch c h w", [[8, 20, 3]], [("h", 4)])
  Console.print("w is {plan.sizes["w"]}, and the output is {plan.output_shape}")
  for step in plan.steps { Console.print("{step}") }

  // One matrix of weights serves a whole batch, since its ellipsis may cover fewer axes.
  layer = axes.plan("... i j, ... j k -> ... i k", [[32, 197, 768], [768, 3072]])
  Console.print("the layer's output is {layer.output_shape}")

  // With several inputs, you can ask for the cheapest order, and limit the size of any one array.
  shapes: List<List<Int>> = [[2000, 2000], [2000, 2000], [2000]]
  quick = axes.plan("i j, j k, k -> i", shapes, limit: 5_000_000, order: :cheapest)
  Console.print("{quick.cost} multiplications, and at most {quick.peak} elements in an array")

  expression = "row mid, mid col -> row col"
  _ = axes.plan(expression, [[2, 3], [4, 5]]) catch e { Console.print(e.explain(expression)) }
}
```

It prints:

```text
w is 5, and the output is [8, 3, 4, 5]
array 0: reshape to [8, 4, 5, 3]
array 0: transpose([0, 3, 1, 2]) to [8, 3, 4, 5]
the layer's output is [32, 197, 3072]
8000000 multiplications, and at most 4000000 elements in an array
mid is 3 in axis 1 of input 0, but 4 in axis 0 of input 1
  row mid, mid col -> row col
      ^^^  ^^^
```

## The notation
The inputs are on the left of the arrow, with commas between them, and the output is on the right.

| Expression | Meaning |
|-|-|
| `h w c -> c h w` | It moves axes. |
| `(h w) c -> h w c` | It splits an axis. |
| `h w c -> (h w) c` | It merges axes. |
| `h w c -> h w` | It sums over the axes that the output lacks. |
| `h w -> h w c` | It repeats along an axis that no input has. |
| `h w -> h 1 w ()` | `1` and `()` add or drop an axis of size 1. |
| `(h 2) w -> h (w 3)` | A number is an axis with no name. |
| `... c -> c (...)` | An ellipsis stands for any remaining axes. |
| `i j, j k -> i k` | Several inputs are multiplied, as in einsum. |

### Names and groups
Parentheses make a group, whose last axis varies fastest. To split one, all but one of its sizes have to be given, or follow from other axes. You also have to give the size of a name that's only in the output.

**Names that only look alike are two axes.** Latin `a` and Cyrillic `а` differ, as do the micro sign `µ` and Greek `μ`, and a full-width `ｊ` and a plain `j`. Nothing warns you, and each is summed if the output lacks it.

### Numbers
An input's number is summed, and the output's is repeated. Two arrays can't share a number other than 1, so `h w 3 -> 3 h w` gets a `shared_number` error. To move or share an axis, name it. A name may have the same size as a number, and `1` and `()` may be anywhere.

### Ellipses
Ellipses line up from the right, and the output's stands for the longest. An input with a shorter one lacks the leading axes, as it might lack a named one. So in `... i j, ... j k -> ... i k`, an ellipsis of [8, 5] goes with [5] or [], but not with [8]. Nor does it go with [1], since a size of 1 isn't stretched.

An expression asks for no sum or repeat if every input has just the output's axes, as in `... c, ... c -> ... c`. An ellipsis may then only lack axes of size 1. So the shape [1, 3] goes with [3], but [8, 3] with [3] gets an `unasked_repeat` error. To ask for the repeat, write `... c, c -> ... c`, or name the axes that an input lacks, as in `b ..., ... -> b ...`.

## Carrying out a plan
Put the inputs in a list. Each step replaces `arrays[step.array]` with an array of shape `step.shape`, and at the end `arrays[0]` is the output. Any array may be multiplied into any other, and is never used after that. demo/grid.stet does this for plain lists of numbers, and demo/main.stet is a program that uses it.

| `step.action` | In NumPy's terms |
|-|-|
| `:reshape` | `a.reshape(step.shape)` |
| `:transpose(order)` | `a.transpose(order)` |
| `:sum(axes)` | `a.sum(tuple(axes))` |
| `:repeat` | `broadcast_to(a, step.shape)` |
| `:multiply(other)` | `a * arrays[other]` |
| `:matmul(other)` | `a @ arrays[other]` |

## Cost, peak and order
- `plan.cost` is the number of multiplications, as an i128. A `multiply` counts its result's elements, and a `matmul` counts those times the size that it sums over.
- `plan.peak` is the most elements in any one array, whether it's an input or a step's result.

To bound the peak, pass a limit, as in `axes.plan(expression, shapes, limit: 1_000_000)`. The peak may equal it. If the limit is all that prevents a plan, you get an `over_limit` error, with your `limit` and the smallest one that's `needed`.

Inputs are combined from left to right unless you pass `order: :cheapest`, which can save a great deal. At size 2,000, `i j, j k, k -> i` then costs 8 million and not 8 billion. Sizes, the output's shape and its elements are the same in every order, but floating-point results may round differently.

With up to ten inputs, you get the least cost of any order whose arrays fit in an Int and in your limit, and of those the least peak. Left to right wins if it ties on both.

**The cheapest order always plans left to right too,** to compare them. So it's slow to plan wherever left to right is.

### More than ten inputs
With more than ten inputs, you may not get the cheapest order. A quick search finds one order, starting from the smallest array, and you get the better of that and left to right. An `over_limit` error's `needed` then works, but a smaller limit might suit an order that wasn't tried, as its message and `may_need_less` always say. Such an order might also fit when you get a `too_large` error.

**The quick search can miss by a lot,** and reordering the inputs can help. Take the eleven matrices `a0 a1, a1 a2, …, a10 a11 -> a0 a11`, where the even axes are 1,000 and the odd ones are 2.

| Order | Cost | Peak |
|-|-:|-:|
| `:cheapest` | 20,000,000 | 1,000,000 |
| Left to right, with the first input moved to the end | 40,000 | 2,000 |
| The best | 24,032 | 2,000 |

## Errors
A failure is an `axes.Error`, with a case for each kind of fault (src/errors.stet). `explain` gives its message and underlines the fault, and `spans()` gives its places in the expression, in bytes.

When a group's size doesn't match or divide, the error also shows every input axis, number and given size that the group's known sizes were worked out from, and no other.

## Calls from strangers
There's no limit on the number of inputs or axes, and a plan grows with the inputs times the axes. So if you plan calls from strangers, **bound both the expression's length and the shapes' number of axes.** An ellipsis takes its axes from a shape, so an expression of 4 KB can take seconds and gigabytes on a shape of 10,000 axes. `limit` doesn't prevent that.

## What's proved
The proofs are about a plan's sizes, shapes, cost and peak, and some of the errors. They don't show that each element ends up in the right place, and they start from the arrays, words and places that the parser found. The last section lists what's only tested.

These rules hold for either order and any limit. Their claims are on `plan` in axes.stet, in the same order, and those that compare two calls are in proved.stet. src/meaning.stet says what the notation means.

### Plans
- **A name has one size everywhere.** `plan.sizes` has just the expression's names. With those sizes, each input's pattern gives its shape, each given size is met, and the output's pattern gives `plan.output_shape`.
- **The ellipses' sizes line up.** Each input's ellipsis covers the last few sizes of the longest, or none. If the output has an ellipsis, it covers them all.
- **No size is guessed.** No other sizes for the names would have fitted, and each comes from a place where it was the only unknown (`solve` in src/solver.stet).
- **Nothing is summed or repeated unless you ask.** A plan has no `sum`, `matmul` or `repeat` if every input is written with just the output's axes, counting an ellipsis as one, and the expression has no number but 1. That holds whatever the shapes.
- **The cost and the peak are exactly those of the steps.** No cost or count of elements wraps around.
- **No array has more elements than your limit,** whether it's an input or a step's result.
- **Asking for the cheapest order never costs more, or loses you a plan,** compared with left to right under the same limit. Its peak may be higher, so pass a limit if that matters.
- **Planning never loops forever.**

Two more rules are checked on every call, before you get the plan. A plan that failed the check would be a bug, and panics.
- **The steps fit together.** Each fits the arrays that it's applied to, every array but 0 is multiplied into another and then left alone, and the last step leaves the output's shape.
- **A plan with no `sum`, `matmul` or `repeat` keeps the number of elements.** Its output has as many as each input. It's proved that the check ensures this.

### Errors
- **Sizes are only said to disagree when they do.** After a `conflict`, a `group_mismatch` or an `uneven_split`, there are no sizes for the names that would have fitted.
- **The sizes in a `group_mismatch` or an `uneven_split` are enough.** Your call has the group's size and the input axes and given sizes in its `origins`, and no change to the other axes' sizes or the other given sizes would get you a plan.
- **A `conflict` shows two real uses of one name, with different sizes.** Each is a size that you gave, or an input's axis that the name stands for on its own.
- **An `ellipsis_conflict` shows two ellipses that really disagree.** It has all the sizes that each covers, and they differ in an axis that lines up, not just in length. Its second input is the leftmost that disagrees with an earlier one, and its first is the leftmost that the second disagrees with.
- **An `unasked_repeat` is only for an expression that asks for no sum or repeat, and ellipses that line up.** It shows the leftmost input whose ellipsis lacks an axis whose size isn't 1, and the leftmost with the longest ellipsis, with all the sizes that each covers.
- **Two arrays can't share a number other than 1.** If the text has no other fault, you get a `shared_number` error just when they do, whatever the shapes and the given sizes. You wrote that number at both of the error's places, and the first is in an earlier array than the second.
- **An `over_limit` gives your limit and a higher one, `needed`.** From left to right, `needed` is the smallest limit that gets a plan. `may_need_less` is set just for the cheapest order of over ten inputs.

## What's only tested
Run the proofs with `stet prove --thorough`, and the tests with `stet test --thorough --scripts`. The tests' random expressions have up to six inputs, five names and four numbers, with ellipses of different lengths and nested parentheses. Others are chains of up to seven groups whose sizes rest on each other, or networks of names.

- **A good call gets a plan, and its steps put each element in its place.** tests/elements.tests compares 3,000 random expressions with a direct evaluation, in both orders. A plan has to be found whenever the sizes can be found one at a time.
- **Your text is read correctly, in any script.** src/syntax.tests checks the parser. tests/any_script.tests uses Unicode's own lists of characters, to check that names work, that a name's two spellings are never two axes, and that errors are safe to print.
- **A shorter ellipsis gives the output that copying its input along the missing axes would.** tests/ellipses.tests makes those copies for random calls, in both orders.
- **A shorter ellipsis is refused just when it needs a repeat that you didn't ask for,** and never for a limit instead. tests/unasked_repeats.tests checks random expressions whose arrays are alike.
- **With up to ten inputs, the cheapest order is the cheapest of all.** It then has the least peak, left to right wins a tie, `needed` is the smallest limit that works, and a call is only `too_large` if every order is. tests/every_order.tests tries every order of 9,640 random calls with up to six inputs. For seven to ten, it checks that reversing the inputs changes neither figure.
- **With more than ten, `needed` works, and the elements are those of left to right.** tests/many_inputs.tests checks that, and that a chain is taken from its vector's end.
- **The errors that aren't named above are right, and so are every error's message and underlines.** tests/mistakes.tests makes one mistake in a random expression, and tests/wrong_sizes.tests changes the sizes of 7,000 random calls. tests/several_faults.tests has cases of which error comes first.
- **An error about a group has nothing extra in its `origins`, and shows them all.** tests/wrong_sizes.tests and tests/group_origins.tests check its message, `spans()` and `explain`.
- **A `shared_number` error picks the leftmost pair,** and underlines each number as it was written. tests/shared_numbers.tests checks 3,000 random expressions that may share numbers.
- **Planning never panics, and `too_large` is only for a count that doesn't fit.** tests/huge_sizes.tests tries sizes near the limit of an Int.
- **Planning and its errors stay fast.** test/large.stet tries both orders with 100,000 axes in a few inputs, or 100,000 inputs with a few axes in use at once.
- **The example above prints what it says.** test/readme.sh runs it inside this project. `sh slow/readme.sh` runs it in a separate project, and is run by hand.
