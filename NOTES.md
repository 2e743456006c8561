# Notes

## Open questions about the spec
- **Is a distance squared?** A distance between whole-number points is seldom a whole number, so it
  can only be exact if it's squared. Answers give the squared distance, and the margin is the
  runner-up's squared distance minus the winner's.
- **What do the weights weigh?** They're taken to be one for each coordinate, and to multiply its
  squared error. A full weight matrix isn't accepted.
- **What if the vectors aren't independent?** They're refused, even if the bounds leave only a few
  combinations. So are two scoops of a single ingredient, since those are parallel.
- **Is a huge float what was typed, or its exact value?** A whole float is taken at its exact value,
  since the spec wants exact distances for whole-number input. So (1e22, 3e22) and (1e23, 3e23) pass
  as independent, and get counts near 10^16. Reading them as they print would refuse those two, but
  would make the same mistake with (2^58, 2^59) and (1, 2).

## Rules that must always hold
1. Every count that I get back is a whole number within the bounds that I set for it.
2. If my input is whole numbers, each distance that I get back is exact, however large it is.
3. No combination is listed twice, and the nearest comes first.
4. The winner is never farther away than the real answer, rounded and clamped to my bounds.
5. No combination within my bounds is left out in favor of one that's farther away.
6. The margin is how much farther the runner-up is than the winner.
7. A problem that makes no sense is refused with the reason, and never gets a made-up answer.

## Other rules
- The simply rounded answer takes a half away from zero.
- Independence is judged on the coordinates whose weight isn't 0.
- With no vectors, the one answer is the empty combination.
- If an answer to be returned has a count that doesn't fit in an Int, the call fails. So does one
  whose squared distance or margin is too large for a float. One that's too small is given as 0.
