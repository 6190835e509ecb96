# Notes

## Open questions about the spec
- **What is an "odds ratio"?** The words are used for two things, so the package has both: the coin
  whose odds are one coin's odds divided by another's, and the "two-coin" ratio cp / (cp + q).
- **Which coefficients are "suitable"?** Bernstein coefficients from 0 to 1, and the ordinary
  coefficients of any polynomial that can be written that way. One such as 4p(1 - p) never leaves 0
  to 1, but is refused too: it reaches 1 at p = 1/2, and no method can make such a coin.
- **May a mixture's weights add up to less than 1?** No. The missing share could be taken as tails,
  but then a mistyped weight would silently change the odds.
- **What is p / (p + 0) if p turns out to be 0?** It's taken as 1, which it is for every other p, and
  so costs no flips. The alternative is to flip until p lands heads, which may be never.
- **Should a coin that's made only of constants be worked out ahead?** It isn't, unless it's 0 or 1.
  So a ratio of two constants of 1 in 10^12 takes that many rounds, though its chance is just
  1/2. The alternative is to multiply fractions out, and a large power would make those huge.
- **Does "resumable" mean across processes?** It's taken to mean within one. A run is a value in
  memory, with no format of its own.

## Rules that must always hold
1. My coin lands heads with exactly the chance that I described, whatever my sources' chances are.
2. Only whole numbers decide an outcome. Nothing is rounded or estimated.
3. A run never draws more than my budget allows.
4. Running out of budget never decides an outcome. I can resume the run, and it ends as it would
   have with no pause.
5. The cost that I'm told is exactly what I supplied, source by source.
6. Coefficients that would imply a chance outside 0 to 1 are refused, and suitable ones aren't.

## Other rules that a user would notice
- Sources with the same name are the same source, and share one line of the cost.
- A run asks for no draw for a part that's plainly certain, so `p` times the constant 0 lands tails
  at no cost. Every other part draws at least once, so a budget can always stop a run.
- A coin is "plainly" 0 or 1, and a ratio "plainly 0/0", if it's so whenever every source's chance is
  strictly between 0 and 1. A ratio with one side that's plainly 0 lands on the other at once. Any
  other ratio that comes to 0/0, because a source's chance is 0 or 1, never lands.
- A polynomial is judged for every chance from 0 to 1, even if its coin can't have them all. So 2p is
  refused even for a coin that's known to be below 1/2.
- An empty product is 1, and so is any coin to the power 0. An empty mixture or polynomial is refused.
- A budget limits the flips of all sources together, and fair bits apart from them.
