# Notes

## Open questions about the spec
- **Should the same number in two arrays be one axis?** The spec has no numbers, and each one is its own axis. So `h w 3 -> 3 h w` has a transpose's output shape, but sums the three channels and repeats the total, and `i 3, 3 k -> i k` isn't a matrix product. Neither gets an error. The alternative is to refuse a number other than 1 that's in two arrays, which would also refuse a deliberate `(h 2) -> (h 2)`.
- **Should names that only look alike be refused?** Latin `a` and Cyrillic `а`, or the micro sign `µ` and Greek `μ`, are different text in Unicode, so they're two axes, and each is summed if the output lacks it. Refusing such pairs would also refuse an expression that means them to differ.
- **Must a group's sizes be known if it's never split?** Yes, since the spec says that every size is inferred. So `(a b) c -> c (a b)` needs a size for `a` or `b`. The alternative is to leave them out of `plan.sizes`.
- **Do thousands of inputs with thousands of axes between them matter?** Each step holds its whole shape, so a plan grows with the inputs times the axes. An outer product of 8,000 vectors takes about 6 s, and its steps hold 96 million sizes. There's no limit, so a caller who plans strangers' expressions should bound their length. The alternative is a limit on the number of axes, as NumPy has.
- **How are several inputs combined?** The spec takes several shapes, and names no step that joins two arrays. They're multiplied, as in einsum, so there are two more steps: `multiply` and `matmul`. A `matmul` counts as a sum.
- **What's a repeat?** The spec mentions repeats and doesn't define them. An axis that's only in the output is repeated, and its size has to be given or be written as a number. An input is also repeated along the axes that it lacks when it's multiplied with another, as in `i, j -> i j`. So an expression is only sure to have no sum or repeat if every input has just the output's axes.
- **May one array use a name twice?** No. `i i -> i` would drop elements with no sum, against the spec's last rule, so diagonals and traces are refused.

## Rules that must always hold
1. An axis name has one size everywhere, and a conflict shows me both uses.
2. No size is guessed. A group is split only when at most one of its sizes is unknown and the division is exact.
3. A plan without sums or repeats gives me as many elements as each input had. If my expression asks for neither, its plan has neither.
4. Every step fits the array that it's applied to, and the last one leaves the output shape that I was told.
5. Carrying out the steps puts each element where the expression says.
6. A bad expression or shape gets an error, and never a crash or a number that has wrapped around.

## Other rules
- A name is made of letters in any script, the marks on them, the digits 0 to 9 and `_`, and can't start with a digit or a mark. Case matters, and `_` is an ordinary name.
- An expression has to spell each name one way. Two spellings that Unicode counts as the same text (NFC) are refused, and so are invisible characters. A given size and `plan.sizes` use the expression's spelling.
- Parentheses may nest, and `((a b) c)` means `(a b c)`.
- The arrow is required, and there's one output. An empty pattern is a scalar, so `a ->` sums everything.
- An array has at most one ellipsis, and an input's can't be inside parentheses. The output may only have one if an input does.
- Nothing is broadcast between inputs. A size of 1 conflicts with any other size, and the ellipsis covers the same sizes in each input that has one.
- A size may be 0, but not negative. A group of size 0 with a known axis of size 0 says nothing about its other axes, so their sizes have to come from elsewhere.
- A group with two unknown sizes is refused, even if its size is 1.
- A given size has to name an axis in the expression. It may repeat what a shape says, and is then checked against it.
- Every array in a plan, including those partway through, must have sizes and an element count that fit in an Int.
- An error's message shows a control or invisible character in a given name as �. `explain` does the same for a control character in the expression, and shows a fault that has no width on a ◌.
- Errors count inputs, axes and bytes from 0.
