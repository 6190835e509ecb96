# Notes

## Rules that must always hold
1. If my promises are true, my coin lands heads with exactly the chance that I described, however
   it's nested and however long its numbers are. A coin with no promise in it does so whatever my
   sources' chances are. A true margin changes only the cost, which keeps to the limit in README.md.
2. Only whole numbers decide an outcome. Nothing is rounded, estimated or cut off.
3. A run or a batch never draws more than my budget allows, and running out never decides an outcome.
   I can resume it, and it ends as it would have with no pause.
4. The cost that I'm told for a run or a batch is exactly what I supplied, source by source.
5. Coefficients that would imply a chance outside 0 to 1 are refused, and suitable ones aren't. Where
   I promise a margin, they're judged on that promise. It's refused if it's known to be false, and
   never as false if some chances of my sources could keep it.
6. A false promise spoils only the odds and the speed. The coin still lands if its parts do, it never
   crashes, and rules 2 to 4 still hold.
7. A batch's heads, tails and tosses still to go always add up to the number that I asked for. If my
   budget is enough, it gives the same counts and cost as that many single tosses on the same draws.

## Other rules that a user would notice
- Sources with the same name are the same source, and share one line of the cost.
- An empty product is 1, and so is any coin to the power 0. An empty polynomial is refused.
- A polynomial is judged for every chance from 0 to 1, even if its coin can't have them all. So the
  polynomial 2p is refused even for a coin that's known to be below 1/2.
- A promise that's known to be false is refused even where none is needed, as in 1 times the constant
  9/10 with the margin 1/5. A negative weight is refused even on a part that's plainly 0.
- A refusal names the first bad number in a list. If a promise has several faults, the refusal names
  its margin first, and then a negative weight.
- A coin that's made only of constants isn't worked out ahead, unless it's 0 or 1. So a ratio of two
  constants of 1 in 10^12 takes that many rounds, though its chance is just 1/2.
- A product that's built a factor at a time takes at most ten times as long to toss as the same list.
- A sum with exact weights takes at most five times as long to toss as it would with them rounded,
  unless rounding takes their total from above 1 to at most 1, where no promise is needed.
- A budget limits the flips of all sources together, and fair bits apart from them.
- A run or a batch is a value in memory, so a copy of one goes its own way. It has no format of its
  own, and is resumed within one process.
