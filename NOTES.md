# Notes

## Open questions about the spec
None.

## Rules that must always hold
1. Every count that I get back is a whole number within the bounds that I set for it.
2. If my input is whole numbers, each distance that I get back is exact, however large it is.
3. No combination is listed twice, and the nearest comes first.
4. If my vectors are independent, the winner is never farther away than the real answer, rounded and
   clamped to my bounds. If they're dependent, I get no simply rounded answer.
5. No combination within my bounds is left out in favor of one that's farther away.
6. The margin is how much farther the runner-up is than the winner, even if only the winner is
   within the limit. That can take as long as a call with no limit, or be too large for a float.
7. A problem that makes no sense is refused with the reason, and never gets a made-up answer.
8. I'm refused for dependent vectors just when my bounds let the counts run on without end. That
   means that some change to the counts leaves the landing point as it is, on every coordinate with
   weight, and can be repeated for ever without breaking a bound. The refusal names a vector whose
   count moves in such a change.
9. Costs only settle ties. A cheaper combination never goes ahead of a closer one, and a dearer one
   never goes ahead of, or is kept in place of, an equally close cheaper one.
10. With a limit on the squared distance, I get the answers that I'd get without it, in the same
    order, less just those that are beyond it. One that's exactly at the limit stays in.
11. I'm told that nothing is within the limit only when that's true.

## Other rules
- The simply rounded answer takes a half away from zero, and costs don't change it.
- Independence is judged on the coordinates whose weight isn't 0, and on all the vectors, even those
  whose low and high are equal.
- Different counts that land on the same point are different combinations, with a margin of 0.
- An empty list of costs is the same as leaving them out.
- The wrong number of costs, or a negative one, is refused after any fault in the vectors, weights
  or bounds, and ahead of any refusal as dependent.
- A negative limit is refused after any other mistake in the problem, and ahead of any refusal as
  dependent. That nothing is within the limit comes after all of those. A limit of -0.0 is 0.
- A decimal limit is compared with each distance as it would be returned, so a limit of 0 keeps
  those that are too small for a float.
- With a limit, a huge number to keep costs no time or memory in itself.
- With no vectors, the one answer is the empty combination.
- If an answer to be returned has a count that doesn't fit in an Int, the call fails. So does one
  whose squared distance or margin is too large for a float. One that's too small is given as 0.
