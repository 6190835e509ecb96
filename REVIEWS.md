# Reviews

## 2027-01-08, at a6a3975
**No bug found.**

### What I tried
All of it ran in built programs that add the package as a user would.
- 1,500 random coins, nested up to four deep from every call, with chances of 0 and 1 and promises
  that only just hold. The 1,407 that finished 10,000 tosses within their budget matched the chances
  that I worked out apart. The rest paused, and none was refused.
- Batches of those 1,407 on budgets of 0 to 6 draws, with a tenth of the draws failing. Counts and
  costs were those of single tosses, and each budget lost just the draws supplied.
- 3,000 polynomials built from known roots: repeated, irrational, at the ends and 10^-12 apart. Each
  verdict and reason matched SymPy's root counts, and Bernstein forms at `max_degree`.
- The largest and smallest Ints, a rate of 10^1000, coins nested a million deep, sums and mixtures of
  100,000 parts, and series of 2,000 terms.
- False promises, ratios that come to 0/0, odd source names, wrong and repeated answers, one coin
  shared by four tasks, and README.md's examples and its figures for `twice`.

### For the owner to decide
Each of these is deliberate, or allowed by a ticket, but could hurt a user.
1. **Should more promises that can't be true be refused?** With c = `constant(3/4)`,
   `c.multiple(2, 1/5)` is refused. So is that multiple of `mixture([(1, c)])`, 1 times c and c / 1.
   But that of `product([c])`, `c.power(1)`, c times 1, c - 0 or the complement of 1/4 is accepted,
   and lands heads 99,994 times in 100,000. From NOTES.md's "just hands on a constant", I'd have
   expected the first four to be refused too. With the margin 1/5 at p = 1/2, p - p lands heads 4%
   of the time, and p / p 92%.
2. **Is a warning enough for an unfinished batch's counts?** p^10 at p = 9/10 has the chance 0.349.
   Adding up the counts of many batches that each stopped after 20 flips gives 0.291. After 100
   flips it's 0.336, and after 4,000 it's 0.348.
3. **Are minutes still acceptable for judging a polynomial?** You allowed very long ones to be slow,
   when the figure was 3.4 s for 200 terms. It also depends on the denominators. (p - 1/3)² times the
   sum of p^k / (1000 + k²) took 32 s to refuse with 200 terms in all, and 229 s with 300.
4. **Should a negative budget panic?** `Budget { flips: limit - used, fair_bits: 0 }` ends the program
   once `used` is past `limit`, while a negative number of tosses is a refusal.
5. **Should README.md steer long products to `product`?** 10,000 tosses of 100,000 factors of chance
   1/2 took 22 s if they were chained by `times`, and 0.03 s from `product`, for the same 20,060 flips.

Three gaps that you've settled behave as NOTES.md says. A ratio that comes to 0/0, and one of two
constants of 10^-12, use up their budget and pause. p / (p + 0) lands heads at p = 0.

## 2027-01-08, a second review, at 3bad1a8
**One bug found, of speed.** I saw no wrong odds, count or cost, and no panic.

### Bug: a long sum whose weights have many denominators takes minutes to toss
**Input.** The sum of p_k / k², for k from 1 to 100,000, where every source has the chance 3/10. That
comes to 0.493, so the promise is true. Toss it 10,000 times, in one batch with ample budget.

```stet
parts = List.filled_by(100_000, i => (fraction(1, (i + 1) * (i + 1)), coins.source("p{i + 1}")))
var batch = coins.sum(parts, fraction(1, 10)).start_batch(10_000)
```

**The right answer** is these counts in a few seconds. The same draws take under 2 s once the weights
are rounded, which is what this package should spare its users. Exact odds don't need minutes either:
the last row has exactly the same chance, though README.md says to prefer one sum to a sum of sums.

**What it did.** It described the coin in 1 s, and then took six and a half minutes to toss it.

| In a built program, from one seed | Heads | Flips | Fair bits | Time |
|-|-|-|-|-|
| The sum above | 4,943 | 790,238 | 28,580,678 | **394 s** |
| With each weight rounded down to 18 decimal places | 4,943 | 790,238 | 28,580,678 | 1.7 s |
| With the parts after the first 1,000 in an inner sum, as 1/1000 of the sum of 1000 p_k / k² | 4,924 | 799,411 | 17,857,584 | 1.9 s |

Shorter sums show it too. With 10,000 parts, the weights 1/k² take 14 s, against 1.2 s rounded. The
weights 1/(1 + k²), from k = 0, take 75 s, against 1.5 s. With 100 of those there's no difference.

### What I tried
I looked where the first review didn't, through callers that aren't committed.
- The limits on tosses, at 446 settings with 50,000 tosses each: margins from 1/200 to 1 - 10^-20,
  factors from 1 + 10^-30 to 10, and chances up to the promise's edge. All the odds matched. At worst a
  multiple used 70% of its limit, a difference 61%, a quotient 62%, and `exp_minus` 86% of the one in
  its comment.
- The time to toss large coins: the sums above, a Zipf mixture of 10,000 parts, and a million
  Bernstein coefficients. Also describing a factor of 10^1,000,000, with a margin as small.
- Eight kinds of step, each nested 300,000 deep, run on a budget and then dropped.
- A paused batch that's copied, one that's resumed in a new isolated task each time, a toss inside
  another toss's `draw`, a cost added to itself, and the memory of a run that never lands.
- Taylor series of sin² and exp with up to 101 terms, exact and from floats, for their speed alone.
  `max_degree` at 398 and 399 for 3.99p(1 - p), at 0, and at the ends of Int.
- `stet release`, which passes, and `stet test --js`. No test failed there, but one ran out of time,
  and the four that count memory can't run.

### For the owner to decide
1. **Should README.md still say that "thousands of terms take seconds"?** The polynomial with 6,000
   coefficients of 1/6000 took 136 s to accept, and the like with 3,000 took 10 s. It doesn't touch 0
   or 1 on the way, as the first review's did. You've allowed very long ones to be slow.
2. **Should README.md warn that a polynomial can take a flip for every term?** That one takes 5,999
   flips a toss, and the same chance as a mixture of powers takes 1.4. 200 terms of exp(-p) take 199,
   and `exp_minus` takes 1.2. README.md only ties the cost to how near it comes to 0 or 1.
3. **Is "still lands if its parts do" too reassuring?** Let d be p - q with the margin 1/100, falsely
   promised at p = 3/10 and q = 1/2. One toss of d against d hadn't landed after 244 million flips.
   Its speed is unspecified, but with `toss`, which has no budget, a user would see a hang.
