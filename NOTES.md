# Notes

## Open questions about the spec

- **What follows a declined proposal?** Testing stops there, and the engineer can go back or save.
  Offering the runner-up would break the rule that the proposal is the largest, and the runner-up is
  often a good reading that the declined one has dragged along.
- **Which test, and which numbers?** The spec names none. The normalized residual is Baarda's, which
  trusts the standard deviations in the file. The critical value is 3.29 and the floor is 0.01 unless
  the engineer sets them. The floor can't go below 0.001, or "nearly zero" would mean nothing.
- **What is "a section"?** The first line of the spec uses the word once. It's read as an observation.
- **Is "unsolvable" only a matter of counting?** A step is also refused if the observations that
  remain are numerous enough but can't be adjusted.

## Rules that must always hold

1. A step removes at most one observation: the one that I was shown and confirmed.
2. The one proposed has the largest normalized residual, ignoring sign, of those whose redundancy
   exceeds the floor, and it's above the critical value. If there is such a one, it's proposed.
3. An observation with nearly zero redundancy is never proposed.
4. I'm never left with fewer observations than unknowns. Such a step is refused and changes nothing.
5. The redundancy numbers sum to the degrees of freedom, within rounding.
6. Going back gives me exactly what I had before the step.
7. The saved list has just the observations that are out of the adjustment, each with its reason,
   and saving it never destroys my network file.
