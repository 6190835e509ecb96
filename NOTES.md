# Notes

## Open questions about the spec
1. Does "five times as long as its rounded twin" cover weights that total just over 1, and at most 1
   once they're rounded? I took it that it doesn't. The twin then needs no promise and takes one flip,
   while the exact sum relies on its promise, and takes up to 10W/m.

## Rules that must always hold
1. If my promises are true, my coin lands heads with exactly the chance that I described, however
   it's nested and however long its numbers are. A coin with no promise in it does so whatever my
   sources' chances are.
2. Only whole numbers decide an outcome. Nothing is rounded, estimated or cut off.
3. A run never draws more than my budget allows.
4. Running out of budget never decides an outcome. I can resume the run, and it ends as it would
   have with no pause.
5. The cost that I'm told is exactly what I supplied, source by source.
6. Coefficients that would imply a chance outside 0 to 1 are refused, and suitable ones aren't. Where
   I promise a margin, they're judged on that promise, which is refused if it's known to be false.
7. A false promise spoils only the odds and the speed. The coin still lands if its parts do, it never
   crashes, and rules 2 to 5 still hold.
8. If my promise is true, its margin changes only the cost, which keeps to the limit in README.md.
9. In a batch of tosses, heads, tails and the tosses still to go always add up to the number that I
   asked for.
10. If my budget is enough, a batch gives the same counts and cost as that many single tosses on the
    same draws. Rules 3 to 5 hold for a batch as they do for a run.
11. A promise is refused as false only if no chances of my sources could keep it.

## Other rules that a user would notice
- Sources with the same name are the same source, and share one line of the cost.
- A run asks for no draw for a part that's plainly certain, so `p` times the constant 0 lands tails
  at no cost. Every other part draws at least once, so a budget can always stop a run.
- A coin is "plainly" 0 or 1, and a ratio "plainly 0/0", if it's so whenever every source's chance is
  strictly between 0 and 1. A ratio with one side that's plainly 0 lands on the other at once, so
  p / (p + 0) is 1 even at p = 0. Any other ratio that comes to 0/0, because a source's chance is 0
  or 1, never lands.
- An "odds ratio" means two things, and the package has both: the coin whose odds are one coin's odds
  divided by another's, and the "two-coin" ratio cp / (cp + q).
- "Suitable" coefficients are Bernstein coefficients from 0 to 1, and the ordinary coefficients of any
  polynomial that can be written that way. So 4p(1 - p) is refused, though it never leaves 0 to 1.
- A polynomial is judged for every chance from 0 to 1, even if its coin can't have them all. So the
  polynomial 2p is refused even for a coin that's known to be below 1/2. A very long one may be slow
  to judge.
- A mixture's weights add up to exactly 1. A missing share isn't taken as tails, since a mistyped
  weight would then silently change the odds.
- A coin that's made only of constants isn't worked out ahead, unless it's 0 or 1. So a ratio of two
  constants of 1 in 10^12 takes that many rounds, though its chance is just 1/2.
- A product's factors are tossed in order, up to the first tails, however it was built. One that's
  built a factor at a time takes at most ten times as long to toss as the same list.
- An empty product is 1, and so is any coin to the power 0. An empty sum is 0. An empty mixture or
  polynomial is refused.
- A promise is judged by the chances of its coins that are constants, or plainly 0 or 1. A coin that
  just hands on a constant, in the ways that README.md lists, counts as the constant. One that has to
  toss it first, such as its complement or a polynomial in it, may have any chance.
- A promise that's known to be false is refused even where none is needed, as in 1 times the constant
  9/10 with the margin 1/5. A negative weight is refused even on a part that's plainly 0.
- If a promise has several faults, the refusal names its margin first, and then a negative weight.
- Describing a coin with a promise is quick, however small the margin or large the weights.
- A sum with exact weights takes at most five times as long to toss as it would with them rounded,
  unless rounding takes their total from above 1 to at most 1, where no promise is needed.
- A budget limits the flips of all sources together, and fair bits apart from them.
- If a batch's budget runs out or its draw fails partway through a toss, that toss is kept, and goes
  on from there. Until it lands it counts as still to go, but its draws are already in the cost.
- A negative number of tosses is refused even for a coin that's plainly 0 or 1.
- A run or a batch is resumed within one process. It's a value in memory, with no format of its own.
