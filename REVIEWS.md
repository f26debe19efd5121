# Reviews
The bug below has been fixed, and the owner has settled every question. The quick search stays as it is, the cheapest order may always plan left to right too, and full-width letters stay separate names. README.md and NOTES.md say what holds today.

## 2027-01-08, at 5fc4641
**No bug found.**

### What I tried
I called the package from a separate project, and judged its answers with models of my own.
- 30,000 calls built from known sizes, in both orders, with up to 14 inputs, ellipses of mixed lengths, groups, numbers, and sizes of 0 and 1. I carried out every plan, and compared its elements with a direct evaluation, and its cost and peak with my own count.
- 122,000 calls for the cheapest order, with up to ten inputs, against an exact search. They had many ties, sizes up to the largest Int, and limits at and just below each useful peak.
- 50,000 calls with up to seven ellipses, for which two an error names, its message and its spans.
- 100,000 calls against the code from before shorter ellipses. None of its 66,490 plans was lost, changed its output shape or cost more.
- 200,000 expressions of random tokens, none of which panicked, and some 60 calls by hand, with odd spaces and scripts, scalars, repeated given sizes, and negative and huge sizes.
- Shuffled chains, trees and short ellipses with 100,000 inputs, which took about a second at most.

README.md's example prints what it says. Its NumPy column wasn't run, since NumPy wasn't available.

### Known gaps, for the owner to decide
README.md or NOTES.md allows each of these, but they could hurt a user. The worst is first.

1. **Is the quick search good enough for more than ten inputs?** It can miss by a lot, and nothing in the answer says so. Take the chain of eleven matrices `a0 a1, a1 a2, …, a10 a11 -> a0 a11`, where the even axes are 1,000 and the odd ones are 2.
   - `:cheapest` gives cost 20,000,000 and peak 1,000,000. The best order has cost 24,032 and peak 2,000.
   - With a limit of 2,000 it's refused with "a plan needs 1000000", which reads as if no plan could need less. Yet moving the first input to the end gets a plan within that limit, even from a plain call.
   - A larger network can be `too_large` though an order fits. A 12 by 12 grid of four-axis arrays, with every size 10 and everything summed, gets a plan with peak 10^13 if it's listed row by row. Listed as a chessboard's black squares and then its white ones, it's refused in the cheapest order.
2. **Should the cheapest order always plan left to right too?** That makes it slow wherever left to right is. Take a Markov chain of 8,000 states, written `b s0, …, b s7999, s0 s1, …, s7998 s7999 -> b`, with each `s` of size 10. It takes 0.05 s when `b` is 32, but 15 s and about 2 GB when the batch is empty.
3. **Names that look alike are summed apart, with no warning.** `i ｊ, j k -> i k`, whose first `ｊ` is full-width, gets a plan on [2, 3] and [4, 5], though 3 isn't 4. You've already accepted this rule, so it only needs an answer if full-width letters should be an exception.

## 2027-01-08, second review, at 8d34f24
**One small bug, in an error's report.** I found no wrong plan and no panic.

### The bug: an error about a group can leave out the size that's at fault
- **Input:** `a, (a b), (b c) -> c` on [2], [12] and [20]. The mistake is in input 0, and with [3] there the call gets a plan.
- **Right answer:** an error that also shows that `a` is 2 in input 0, since that's why `b` is 6. README.md says that when sizes disagree, the error's "message, `spans()` and `explain` show each place that it rests on".
- **What it did:** the error is true, but it never mentions `a` or input 0. It only shows two axes that can agree, and its spans are 10..15 and 3..8.
  ```text
  axis 0 of input 2 has size 20, which isn't a multiple of 6 (b, from axis 0 of input 1)
    a, (a b), (b c) -> c
       ^^^^^  ^^^^^
  ```
- **A wrong given size is left out too.** `q (h d), k (g d) -> h g q k` on [5, 4096] and [7, 1024], with `h` given as 2 in place of 32, gets "axis 1 of input 1 has size 1024, which isn't a multiple of 2048 (d, from axis 1 of input 0)". That names neither `h` nor the given sizes.

### What I tried
I looked where the first review didn't, from separate projects and with models of my own. Nothing else was wrong.
- 3 million short expressions against a second parser, for which are accepted and whether the underlines match the spans.
- 150,000 calls with many groups, zeros and wrong sizes, against a second solver. Each ran again with its inputs and given sizes reversed.
- 20,000 calls with up to 20 inputs, with each ellipsis also written out as names, which gave the same steps. For those with a plan, the limit `needed` worked, and one less was refused with the same `needed`.
- 120,000 of those calls in JavaScript and WebAssembly builds, which gave the native build's answers, even for huge sizes.
- A release of the package, and of a caller that plans in a constant, plans in 16 tasks at once, and stores and compares plans.
- Shuffled chains, ladders and stars with up to 60,000 inputs, which took under a second each, and some 25 calls by hand.

### Known gaps, for the owner to decide
README.md or NOTES.md allows each of these. The worst is first.

1. **The quick search also misses on a plain product of matmuls,** which adds to the first review's first gap. Take `b x0, …, b x5, x0 h, …, x5 h -> b h`, where `b` is 32, each `x` is 64 and `h` is 4,096. With five pairs, `:cheapest` gives cost 42,467,328 and peak 262,144. With these six it gives 35,484,073,984 and 536,870,912, though multiplying each pair first would cost 50,987,008.
2. **Should NOTES.md tell callers to bound a stranger's shapes too?** It only says to bound the expression's length, but an ellipsis takes its axes from a shape. `...` followed by 4,000 commas and ` -> ...` is 4 KB. On a shape of 10,000 ones and 4,000 scalars, it takes 6 s and 1 GB.
3. **A given name in its other Unicode spelling gets a puzzling error.** `(é b) -> b`, with `é` given as `e` and a combining accent, is told "a size was given for é, which isn't in the expression". Within an expression, the same slip is explained as different code points.
