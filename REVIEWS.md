# Reviews

## 2027-01-08, at a6a3975
**No bug found.**

### What I tried
All of it ran in built programs that add the package as a user would.
- 1,500 random coins, nested up to four deep from every call, with chances of 0 and 1 and promises
  that only just hold. The 1,407 that finished 10,000 tosses within their budget matched the chances
  that I worked out apart. The rest paused, and none was refused.
- Batches of those 1,407 on budgets of 0 to 6 draws, with a tenth of the draws failing. Counts and
  costs were those of single tosses, and each budget lost just the draws supplied.
- 3,000 polynomials built from known roots: repeated, irrational, at the ends and 10^-12 apart. Each
  verdict and reason matched SymPy's root counts, and Bernstein forms at `max_degree`.
- The largest and smallest Ints, a rate of 10^1000, coins nested a million deep, sums and mixtures of
  100,000 parts, and series of 2,000 terms.
- False promises, ratios that come to 0/0, odd source names, wrong and repeated answers, one coin
  shared by four tasks, and README.md's examples and its figures for `twice`.

### For the owner to decide
Each of these is deliberate, or allowed by a ticket, but could hurt a user.
1. **Should more promises that can't be true be refused?** With c = `constant(3/4)`,
   `c.multiple(2, 1/5)` is refused. So is that multiple of `mixture([(1, c)])`, 1 times c and c / 1.
   But that of `product([c])`, `c.power(1)`, c times 1, c - 0 or the complement of 1/4 is accepted,
   and lands heads 99,994 times in 100,000. From NOTES.md's "just hands on a constant", I'd have
   expected the first four to be refused too. With the margin 1/5 at p = 1/2, p - p lands heads 4%
   of the time, and p / p 92%.
2. **Is a warning enough for an unfinished batch's counts?** p^10 at p = 9/10 has the chance 0.349.
   Adding up the counts of many batches that each stopped after 20 flips gives 0.291. After 100
   flips it's 0.336, and after 4,000 it's 0.348.
3. **Are minutes still acceptable for judging a polynomial?** You allowed very long ones to be slow,
   when the figure was 3.4 s for 200 terms. It also depends on the denominators. (p - 1/3)² times the
   sum of p^k / (1000 + k²) took 32 s to refuse with 200 terms in all, and 229 s with 300.
4. **Should a negative budget panic?** `Budget { flips: limit - used, fair_bits: 0 }` ends the program
   once `used` is past `limit`, while a negative number of tosses is a refusal.
5. **Should README.md steer long products to `product`?** 10,000 tosses of 100,000 factors of chance
   1/2 took 22 s if they were chained by `times`, and 0.03 s from `product`, for the same 20,060 flips.

Three gaps that you've settled behave as NOTES.md says. A ratio that comes to 0/0, and one of two
constants of 10^-12, use up their budget and pause. p / (p + 0) lands heads at p = 0.
