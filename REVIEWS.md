# Reviews

## 2027-01-08, at 5fc4641
**No bug found.**

### What I tried
I called the package from a separate project, and judged its answers with models of my own.
- 30,000 calls built from known sizes, in both orders, with up to 14 inputs, ellipses of mixed lengths, groups, numbers, and sizes of 0 and 1. I carried out every plan, and compared its elements with a direct evaluation, and its cost and peak with my own count.
- 122,000 calls for the cheapest order, with up to ten inputs, against an exact search. They had many ties, sizes up to the largest Int, and limits at and just below each useful peak.
- 50,000 calls with up to seven ellipses, for which two an error names, its message and its spans.
- 100,000 calls against the code from before shorter ellipses. None of its 66,490 plans was lost, changed its output shape or cost more.
- 200,000 expressions of random tokens, none of which panicked, and some 60 calls by hand, with odd spaces and scripts, scalars, repeated given sizes, and negative and huge sizes.
- Shuffled chains, trees and short ellipses with 100,000 inputs, which took about a second at most.

README.md's example prints what it says. Its NumPy column wasn't run, since NumPy wasn't available.

### Known gaps, for the owner to decide
README.md or NOTES.md allows each of these, but they could hurt a user. The worst is first.

1. **Is the quick search good enough for more than ten inputs?** It can miss by a lot, and nothing in the answer says so. Take the chain of eleven matrices `a0 a1, a1 a2, …, a10 a11 -> a0 a11`, where the even axes are 1,000 and the odd ones are 2.
   - `:cheapest` gives cost 20,000,000 and peak 1,000,000. The best order has cost 24,032 and peak 2,000.
   - With a limit of 2,000 it's refused with "a plan needs 1000000", which reads as if no plan could need less. Yet moving the first input to the end gets a plan within that limit, even from a plain call.
   - A larger network can be `too_large` though an order fits. A 12 by 12 grid of four-axis arrays, with every size 10 and everything summed, gets a plan with peak 10^13 if it's listed row by row. Listed as a chessboard's black squares and then its white ones, it's refused in the cheapest order.
2. **Should the cheapest order always plan left to right too?** That makes it slow wherever left to right is. Take a Markov chain of 8,000 states, written `b s0, …, b s7999, s0 s1, …, s7998 s7999 -> b`, with each `s` of size 10. It takes 0.05 s when `b` is 32, but 15 s and about 2 GB when the batch is empty.
3. **Names that look alike are summed apart, with no warning.** `i ｊ, j k -> i k`, whose first `ｊ` is full-width, gets a plan on [2, 3] and [4, 5], though 3 isn't 4. You've already accepted this rule, so it only needs an answer if full-width letters should be an exception.
