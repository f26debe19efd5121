# Notes

## Open questions about the spec
None.

## Rules that must always hold
1. An axis name has one size everywhere, and a conflict shows me both uses.
2. No size is guessed. A group is split only when at most one of its sizes is unknown and the division is exact.
3. A plan without sums or repeats gives me as many elements as each input had. If my expression asks for no sum or repeat, its plan has neither, whatever the shapes.
4. Every step fits the array that it's applied to, and the last one leaves the output shape that I was told.
5. Carrying out the steps puts each element where the expression says.
6. A bad expression or shape gets an error, and never a crash or a number that has wrapped around.
7. I never get a plan for an expression in which two arrays have the same number, other than 1.
8. When I'm told that two arrays share a number, both places that I'm shown hold that number, and are in different arrays.
9. The cost and the peak that I'm told are those of the steps that I get.
10. No array in my plan has more elements than my limit.
11. Asking for the cheapest order never costs me more than left to right would under the same limit, and never loses me a plan.
12. When I get a plan for an input with a shorter ellipsis, its output is what I'd get by copying that input along the missing axes myself.
13. When I'm told that sizes disagree, the sizes that I'm shown are enough: no change to the others would get me a plan.

## Other rules
- A name is made of letters in any script, the marks on them, the digits 0 to 9 and `_`, and can't start with a digit or a mark. Case matters, and `_` is an ordinary name.
- An expression has to spell each name one way. Two spellings that Unicode counts as the same text (NFC) are refused, and so are invisible characters. A given size and `plan.sizes` use the expression's spelling. A size for its other spelling is refused for its different code points, at the name's leftmost use.
- Names that only look alike, such as Latin `a` and Cyrillic `а`, are two axes.
- One array can't use a name twice, so diagonals and traces are refused.
- A number other than 1 is refused if it's in two inputs, or in an input and the output. That includes 0, and numbers inside parentheses. Numbers are compared by value, so `03` is `3`.
- One array may have a number twice, and those are two axes. `1` and `()` may be anywhere, and a name may have the same size as a number.
- The error for a shared number gives the number, and says to use a name. Its second place is the leftmost number that an earlier array also has, and its first is that number's leftmost use. Each covers just the number as it was written.
- Any other fault in the text alone is reported before a shared number, and any fault in the shapes or the given sizes after it. A missing size is a fault in the given sizes.
- Parentheses may nest, and `((a b) c)` means `(a b c)`.
- The arrow is required, and there's one output. An empty pattern is a scalar, so `a ->` sums everything.
- An array has at most one ellipsis, and an input's can't be inside parentheses. The output may only have one if an input does.
- Several inputs are multiplied, as in einsum, by the steps `multiply` and `matmul`. A `matmul` counts as a sum.
- An axis that's only in the output is repeated, and its size has to be given or be written as a number. An input is also repeated along the axes that it lacks when it's multiplied with another, as in `i, j -> i j`.
- A size of 1 is never stretched to match another input. It conflicts with any other size, under a name or in an ellipsis.
- Ellipses line up from the right, and the output's stands for the longest. An input with a shorter one lacks the leading axes, as it might lack a named one.
- An expression asks for no sum or repeat if every input is written with just the output's axes, counting an ellipsis as one and ignoring 1. It's then refused if an input's ellipsis lacks an axis whose size isn't 1, even one of size 0. So `..., ... -> ...` takes [1, 3] and [3], but not [2, 3] and [3].
- The error for that repeat gives the leftmost such input, and then the leftmost with the longest ellipsis. Its places are their ellipses, from left to right. Ellipses that disagree are reported before it.
- The error for ellipses that disagree gives all the sizes that each of the two covers. Its second input is the leftmost that disagrees with an earlier one, and its first is the leftmost that the second disagrees with.
- A size may be 0, but not negative. A group of size 0 with a known axis of size 0 says nothing about its other axes, so their sizes have to come from elsewhere.
- A group with two unknown sizes is refused, even if its size is 1.
- Every size in a group has to be known, even if the group is never split. So `(a b) c -> c (a b)` needs a size for `a` or `b`.
- When a group doesn't match or divide, its error also shows each input axis, number and given size that its known sizes were worked out from, however far back, and no other. Each is shown once, with its size and its source, and those in the expression are among the error's places. If a size could have been found in two ways, only the one that was used is shown.
- A given size has to name an axis in the expression. It may repeat what a shape says, and is then checked against it.
- There's no limit on the number of inputs or axes. A plan grows with the inputs times the axes, so a caller who plans strangers' expressions should bound both their length and the shapes' number of axes.
- Every array in a plan, including those partway through, must have sizes and an element count that fit in an Int. A `matmul` packs its rows, its columns and its summed axes into one size each, so those have to fit even if its arrays are empty. One matrix of an empty batch needn't fit, in either order.
- In any order, an axis is summed as soon as no other remaining array has it and the output lacks it, and the output's own axes are repeated last.
- If left to right ties with the cheapest order on both cost and peak, its steps are the ones returned. The same call always gets the same plan.
- The quick search for over ten inputs gives up, and leaves just left to right, if it meets an array that's too large or has looked at a million axes plus eight for each in the inputs.
- A peak may equal the limit. A limit of 0 or less is an ordinary limit.
- For the cheapest order of over ten inputs, the error for a limit always adds that not every order was tried, and that another may need less.
- Every other error comes before the one for a limit. A call for the cheapest order is only too large if every order that's tried is, and it then gets left to right's error.
- An error's message shows a control or invisible character in a given name as �. `explain` does the same for a control character in the expression, and shows a fault that has no width on a ◌.
- Errors count inputs, axes and bytes from 0.
