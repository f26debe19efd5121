# Notes

## Open questions about the spec
None.

## Rules that must always hold
1. An axis name has one size everywhere, and a conflict shows me both uses.
2. No size is guessed. A group is split only when at most one of its sizes is unknown and the division is exact.
3. A plan without sums or repeats gives me as many elements as each input had. If my expression asks for no sum or repeat, its plan has neither, whatever the shapes. A `matmul` counts as a sum.
4. Every step fits the array that it's applied to, and the last one leaves the output shape that I was told.
5. Carrying out the steps puts each element where the expression says. For an input with a shorter ellipsis, that's what I'd get by copying it along the missing axes myself.
6. A bad expression or shape gets an error, and never a crash or a number that has wrapped around.
7. I never get a plan for an expression in which two arrays have the same number, other than 1. When I'm told that they do, both places that I'm shown hold that number, and are in different arrays.
8. The cost and the peak that I'm told are those of the steps that I get.
9. No array in my plan has more elements than my limit.
10. Asking for the cheapest order never costs me more than left to right would under the same limit, and never loses me a plan.
11. When I'm told that sizes disagree, the sizes that I'm shown are enough: no change to the others would get me a plan.

## Other rules

### Expressions
- The arrow is required, and there's one output. An empty pattern is a scalar, so `a ->` sums everything. Parentheses may nest, and `((a b) c)` means `(a b c)`.
- A name is made of letters in any script, the marks on them, the digits 0 to 9 and `_`, with no invisible characters. It can't start with a digit or a mark. Case matters, and `_` is an ordinary name.
- A name has one spelling, which the given sizes and `plan.sizes` use too. Another that Unicode counts as the same text (NFC) is refused for its different code points. If it's in the given sizes, the error's place is the name's leftmost use.
- One array can't use a name or an ellipsis twice, so diagonals and traces are refused. It may have a number twice, and those are two axes.
- An input's ellipsis can't be inside parentheses, and the output may only have one if an input does.
- Whether two arrays share a number goes by its value, so `03` is `3`, and it includes 0 and numbers inside parentheses. The error gives the number, and says to use a name. Its second place is the leftmost number that an earlier array also has, and its first is that number's leftmost use. Each covers just the number as it was written.

### Sizes
- A size may be 0, but not negative. A size of 1 is never stretched, so it conflicts with any other.
- A given size has to name an axis in the expression. It may repeat what a shape says, and is then checked against it.
- Every size in a group has to be known, even if the group is never split or its size is 1. So `(a b) c -> c (a b)` needs a size for `a` or `b`. A group of size 0 with a known axis of size 0 says nothing about its other axes.
- A 1 or a `()` doesn't ask for a repeat, and lacking an axis of size 0 needs one. So `... 1, ... -> ...` refuses [0, 3, 1] and [3] for an unasked repeat. That error's places are its two ellipses, from left to right.
- Every array in a plan, including those partway through, must have sizes and an element count that fit in an Int. A `matmul` packs its rows, its columns and its summed axes into one size each, so those have to fit even if its arrays are empty. One matrix of an empty batch needn't fit, in either order.

### Steps and orders
- In any order, an axis is summed as soon as no other remaining array has it and the output lacks it, and the output's own axes are repeated last. An input is also repeated along the axes that it lacks when it's multiplied with another, as in `i, j -> i j`.
- The same call always gets the same plan.
- The quick search gives up, and leaves just left to right, if it meets an array that's too large or has looked at a million axes plus eight for each in the inputs.
- A call for the cheapest order is only too large if every order that's tried is, and it then gets left to right's error.
- A limit of 0 or less is an ordinary limit.

### Errors
- Any other fault in the text alone is reported before a shared number, and any fault in the shapes or the given sizes after it, including a missing size. Ellipses that disagree come before an unasked repeat, and every other error comes before the one for a limit.
- An error about a group shows each size that it rests on once, however far back, with its source. Those in the expression are among its places. If a size could have been found in two ways, only the one that was used is shown.
- An error's message shows a control or invisible character in a given name as �. `explain` does the same for a control character in the expression, and shows a fault that has no width on a ◌.
- Errors count inputs, axes and bytes from 0.
