# Reviews

## 2027-01-09, at 8ca1853
**No bug was found.** Distances and limits below are squared.

### What was tried
- 6,000 bounded problems of up to four vectors, whole and decimal, against a separate model that
  tries every combination in exact fractions. They had ties, costs, weights of 0, Ints from the
  whole range, floats whose distances overflow or underflow, limits at and just below a distance,
  and a `keep` from 1 to the largest Int. Every list, margin and refusal matched.
- 10,500 larger problems, up to 12 vectors: dosing, mixes, positioning, signals, nearly parallel
  vectors and far-apart scales, with open, one-sided and wide bounds. Each one that was answered was
  solved again with up to six limits. A limit only ever cut the list, and left the margin and
  `rounded` alone. No such call took both over 1.5 s and over 8 times as long as with no limit.
  Nothing panicked. One problem took 23 s with no limit, where the README's slowest is 14. It had
  six dependent decimal vectors, numbers from 6e-17 to 3, and bounds as wide as an Int.
- Signals of up to 64 vectors and subset sums of up to 30, each built from a known answer. Also ways
  to make change, 1,000 coordinates, no vectors, odd limits, and the README's examples from a
  project that adds the package.

### For the owner to decide
These follow from what README.md or NOTES.md says, but could hurt a user. The worst is first.

1. **A lone answer within the limit can take minutes, just for its margin.** Take 28 vectors of
   three coordinates, where coordinate a of vector i is (3i + a + 2)^17 mod 99,999,989, counting
   from 0. Each count is 0 or 1, the target is the sum of the even-numbered vectors, and the limit
   is 0. The one answer takes 138 s. Add a copy of the first vector, so that there are two answers,
   and it takes 1.3 s. The ticket says that the search needn't bother with what's beyond the limit.
   The margin can also lose the answer: the vector (1e200), target (0) and limit 1 fail with
   `:distance_too_large`, as they do with no limit, though [0] is at 0. This is the open question in
   NOTES.md.
2. **Adding a limit can make a call run out of steps.** Vectors (5, 4) and (3, 1), target (12, 10)
   and `max_steps` 5 get an answer with no limit, and `:out_of_steps` with limit 1. It isn't only
   lone answers. With target (1200, 1000), lows of 0 and keep 100, the call needs 336 steps, but 576
   with a limit of 10^9, which cuts nothing. The ticket says that the step limit works as today.
3. **Listing a million answers takes minutes.** Vectors (1, 0) and (0, 1), target (0, 0), keep 10^9:
   limit 10,000 gives 31,417 answers in 0.2 s, and limit 320,000 gives 1,005,277 in 207 s.
4. **A tolerance that's squared in floats can drop the answer that's exactly at it.** The vector
   (1), target (0.7) and limit `0.7 * 0.7` leave out [0], which is off by just 0.7, since that
   product is 0.48999999999999994. The limit 0.49 keeps it. The ticket asks for this comparison, but
   the README says to give the square of the tolerance, and doesn't warn of it.
5. **A computed float can make parallel vectors independent, with no warning.** Vectors (0.1, 0.2)
   and (0.1 * 3, 0.2 * 3), target (1, 2.5), give [-75000000000000000, 25000000000000000] at 0. Typed
   as (0.3, 0.6), the second vector is dependent.
6. **Whole floats above 2^53 aren't what was typed.** The vector (1e23), target (3e23) and limit 0
   are refused with `:nothing_within_limit`. With no limit, [3] is at 1125899906842624.
