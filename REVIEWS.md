# Reviews

## 2027-01-09, at 8ca1853
**No bug was found.** Distances and limits below are squared.

### What was tried
- 6,000 bounded problems of up to four vectors, whole and decimal, against a separate model that
  tries every combination in exact fractions. They had ties, costs, weights of 0, Ints from the
  whole range, floats whose distances overflow or underflow, limits at and just below a distance,
  and a `keep` from 1 to the largest Int. Every list, margin and refusal matched.
- 10,500 larger problems, up to 12 vectors: dosing, mixes, positioning, signals, nearly parallel
  vectors and far-apart scales, with open, one-sided and wide bounds. Each one that was answered was
  solved again with up to six limits. A limit only ever cut the list, and left the margin and
  `rounded` alone. No such call took both over 1.5 s and over 8 times as long as with no limit.
  Nothing panicked. One problem took 23 s with no limit, where the README's slowest is 14. It had
  six dependent decimal vectors, numbers from 6e-17 to 3, and bounds as wide as an Int.
- Signals of up to 64 vectors and subset sums of up to 30, each built from a known answer. Also ways
  to make change, 1,000 coordinates, no vectors, odd limits, and the README's examples from a
  project that adds the package.

### For the owner to decide
These follow from what README.md or NOTES.md says, but could hurt a user. The worst is first.

1. **A lone answer within the limit can take minutes, just for its margin.** Take 28 vectors of
   three coordinates, where coordinate a of vector i is (3i + a + 2)^17 mod 99,999,989, counting
   from 0. Each count is 0 or 1, the target is the sum of the even-numbered vectors, and the limit
   is 0. The one answer takes 138 s. Add a copy of the first vector, so that there are two answers,
   and it takes 1.3 s. The ticket says that the search needn't bother with what's beyond the limit.
   The margin can also lose the answer: the vector (1e200), target (0) and limit 1 fail with
   `:distance_too_large`, as they do with no limit, though [0] is at 0. This is the open question in
   NOTES.md.
2. **Adding a limit can make a call run out of steps.** Vectors (5, 4) and (3, 1), target (12, 10)
   and `max_steps` 5 get an answer with no limit, and `:out_of_steps` with limit 1. It isn't only
   lone answers. With target (1200, 1000), lows of 0 and keep 100, the call needs 336 steps, but 576
   with a limit of 10^9, which cuts nothing. The ticket says that the step limit works as today.
3. **Listing a million answers takes minutes.** Vectors (1, 0) and (0, 1), target (0, 0), keep 10^9:
   limit 10,000 gives 31,417 answers in 0.2 s, and limit 320,000 gives 1,005,277 in 207 s.
4. **A tolerance that's squared in floats can drop the answer that's exactly at it.** The vector
   (1), target (0.7) and limit `0.7 * 0.7` leave out [0], which is off by just 0.7, since that
   product is 0.48999999999999994. The limit 0.49 keeps it. The ticket asks for this comparison, but
   the README says to give the square of the tolerance, and doesn't warn of it.
5. **A computed float can make parallel vectors independent, with no warning.** Vectors (0.1, 0.2)
   and (0.1 * 3, 0.2 * 3), target (1, 2.5), give [-75000000000000000, 25000000000000000] at 0. Typed
   as (0.3, 0.6), the second vector is dependent.
6. **Whole floats above 2^53 aren't what was typed.** The vector (1e23), target (3e23) and limit 0
   are refused with `:nothing_within_limit`. With no limit, [3] is at 1125899906842624.

## 2027-01-09, a second review, at a0f415d
**Two bugs were found.** Both take minutes on a small problem that's next to one that takes
milliseconds. No answer was seen to be wrong, and nothing panicked. Distances and limits are squared,
and times are from `stet build` of a caller, with up to four calls running at once on four cores.

### Bugs
1. **Eight similar independent scoops take over eight minutes if each count is from 0 to 15.**
   - *Input:* `solve` with eight vectors of eight coordinates. Vector i is 101 on coordinate i and
     100 on the rest. The target is 6050 on every coordinate, and every count is from 0 to 15.
   - *Right answer:* [7, 7, 7, 7, 8, 8, 8, 8] at 14,452, margin 0, in well under a second.
     Coordinate i is 100 times the total plus count i, so the best is 60 scoops spread evenly. With
     highs of 16, or none, the call returns just that in under 10 ms, so the tighter bound cuts no
     answer. The README gives 0.2 to 20 ms for 8 independent vectors. It warns of ties, but only 70
     combinations tie here.
   - *What it did:* it had no answer when it was stopped at 500 s, nor at 200 s with a limit of
     14,452. Seven such vectors and a target of 5350 take 34 s, and six with 4550 take 2 s.
   - It needs no tie. With the target (5243, 5244, …, 5250), it was also stopped at 500 s. Highs of
     16 give [3, 4, 5, 6, 7, 8, 9, 10] at 12,800, margin 2, in under 10 ms.
   - It isn't rare. Take eight random vectors of eight coordinates, with counts from 0 to 15 and a
     target near what real counts reach. With numbers from 1,000 to 1,099, 14 of 25 took over a second,
     and with 1,000 to 1,009, all 21 did. One of those was left to finish, and took 364 s, against
     0.15 s for the same answers with highs of 16.
2. **A mix of 24 scoops takes two minutes if neither of its two ingredients can be met exactly.**
   - *Input:* `solve` with vectors (100000, 0), (50000, 0), (25000, 0), (0, 50), (0, 30), (0, 20),
     (0, 10) and (0, 5), target (1085000, 541), lows of 0 and no highs, and costs all 1. In grams,
     that's sacks of one ingredient and spoons of another.
   - *Right answer:* [10, 1, 1, 9, 3, 0, 0, 0] at 100,000,001, margin 0, in well under a second. The
     ingredients don't affect each other, and the nearest multiples of 25,000 and of 5 miss by 10,000
     and by 1. The target (1075000, 541) takes 0.02 s, and (1085000, 540) takes 0.04 s. The README
     says that eight scoops take about 30 ms with about twenty in the mix, and this is none of the
     cases that it lists as slow.
   - *What it did:* it gave that answer after 120 s. It takes as long with no costs, and 116 s to say
     that nothing is within a limit of 10^8. With the target (3085000, 1041), it takes as long with
     highs of 60 or through `solve_real` in kilograms, and it runs out of 200,000 steps, where the
     README says that an everyday mix needs fewer than 10,000.
   - Of 6,248 random mixes of up to eight scoops, many with ingredients on different scales, 114 took
     over 4 s, and 60 of those were stopped at 12 s.
   - Scoops that hold several ingredients can be slow too, perhaps for another reason. Take vectors
     (0, 3500000, 81000, 0), (0, 600000, 6000, 28), (0, 5300000, 20000, 54),
     (20000, 9200000, 29000, 80), (33000, 0, 0, 0), (0, 0, 51000, 0), (41000, 5400000, 77000, 0) and
     (75000, 5500000, 0, 25), target (21016500, 2830950000, 25928000, 18209), weights
     (10^6, 100, 10^4, 100), lows of 0, costs all 1 and keep 100. That takes 31 s, and 194 s through
     `solve_real` with the vectors and target divided by 3. The README gives half a second for keep 100.

### What was tried
The first review looked mostly at answers and at the limit, so this one looked mostly at time.
- About 18,000 problems of up to eight vectors with fixed, narrow, shifted and one-sided bounds,
  copies, zero vectors and mixed scales. The quick ones were solved again with three limits that cut
  nothing, up to 10^300 or 1e308, and none of those changed an answer or made a call much slower.
- About 37,000 dependent mixes, and 23,000 independent problems of 4 to 12 scoops, in mixed units or
  with similar scoops. These were only timed and watched for panics, and they led to the two bugs.
- 60,000 decimal targets and weights against exact fractions, to check how floats are read and
  rounded. They had subnormals, powers of 2 and of 10 and their neighbors, and limits at and just
  below the distance. All matched.
- Signals with more vectors than coordinates or a weight of 0, catalogs of up to 80 scoops with four
  in stock, 10,000 coordinates, no coordinates, targets out of reach, counts at the ends of an Int,
  and a `max_steps` of 0 or less.

### For the owner to decide
1. **A vector that's switched off can make a quick problem slow.** Take 24 random decimal vectors of
   24 coordinates with no bounds, which take 20 ms or less. Add a zero vector whose count is fixed at
   0, and it takes 4 s. With 17-digit floats and a random vector fixed at 0, it was stopped at 60 s.
   The vectors are then dependent, so `rounded` is lost too. The README does say that many dependent
   vectors are slow.
2. **Vectors at right angles can be slow with no target halfway along them all.** Sixty vectors of
   length 100, each along its own axis, and a random whole target took 50 s, though rounding gives
   the winner. Forty took 20 ms. The spec speaks of a few vectors.
