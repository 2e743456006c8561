# Notes

## Open questions about the spec
None.

## Rules that must always hold
1. Every count that I get back is a whole number within the bounds that I set for it.
2. If my input is whole numbers, each distance that I get back is exact, however large it is.
3. The answers are the first of all the combinations that my bounds allow, and none is listed twice.
   The nearest comes first, and of two that are equally close, the cheaper. Costs only settle ties.
4. If my vectors are independent, the winner is never farther away than the real answer, rounded and
   clamped to my bounds. If they're dependent, I get no simply rounded answer.
5. The margin is how much farther the runner-up is than the winner, even if only the winner is
   within the limit.
6. A problem that makes no sense is refused with the reason, and never gets a made-up answer.
7. I'm refused for dependent vectors just when my bounds let the counts run on without end. That
   means that some change to the counts leaves the landing point as it is, on every coordinate with
   weight, and can be repeated for ever without breaking a bound. The refusal names a vector whose
   count moves in such a change.
8. With a limit on the squared distance, I get the answers that I'd get without it, in the same
   order, less just those that are beyond it. One that's exactly at the limit stays in, and I'm told
   that nothing is within the limit only when that's true.

## Other rules
- The simply rounded answer takes a half away from zero.
- Independence is judged on the coordinates whose weight isn't 0, and on all the vectors, even those
  whose low and high are equal.
- Different counts that land on the same point are different combinations, with a margin of 0.
- With no vectors, the one answer is the empty combination.
- An empty list of weights, bounds or costs is the same as leaving it out.
- If there are several reasons to refuse a problem, I get the first of these: a number that isn't
  finite, a mistake in the vectors, in the weights, in the bounds or in the costs, nothing to keep,
  a negative limit, dependent vectors, and nothing within the limit.
- A squared distance or a margin that's too small for a float is given as 0, and a limit of 0 keeps
  an answer at such a distance. A limit of -0.0 is 0.
