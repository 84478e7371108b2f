# Notes

## Rules that must always hold

1. A step removes at most one observation: the one that I was shown and confirmed, whatever the
   warnings say.
2. The one proposed has the largest normalized residual, ignoring sign, of those whose redundancy
   exceeds the floor, and it's above the critical value. If there is such a one, it's proposed. One
   with nearly zero redundancy never is.
3. Any other observation whose normalized residual is at least as large, ignoring sign, is named
   beside the proposal. However many warnings there are, the proposal is named near the choices.
4. I'm never left with fewer observations than unknowns, or with a network that can't be adjusted.
   Such a step is refused and changes nothing.
5. The redundancy numbers sum to the degrees of freedom, within rounding.
6. Going back gives me exactly what I had before the step.
7. A fixed point keeps the file's coordinates until I set it free by name, which takes no reading out
   and puts none back. At least two points always stay fixed.
8. The saved list has each freed point and each rejected reading once, with its reason, and nothing
   else.
9. The cleaned network differs from the one that I reviewed in just the lines that the saved list
   names, and a new review of it begins with the residuals and coordinates of my last report.
10. Saving never destroys my network file, and the cleaned network never destroys the list.
11. A review that's refused at the start changes no file.
12. A refused name's message speaks of the file that it was meant for.

## Other rules

### Adjusting and proposing

- The spec's "section" is an observation.
- Every adjustment starts from the file's approximate coordinates.
- The floor can't go below 0.001, or "nearly zero" would mean nothing.
- An observation whose redundancy is under 0.0005 has no normalized residual. It shows `-`, and only
  the "Check" line can name it beside a proposal.
- Among outliers that the test can't tell apart, rounding decides which is proposed, or the file's
  order if they're exactly equal.
- For the "Check" line, multiples of a limit are compared to nine places. So a reading that's exactly
  at its limit isn't over it, and of two that are equally far, the first in the file is taken.
- Declining has no step number, so a point that's set free next takes the declined proposal's. The
  declined observation may then be proposed again, and `b` returns to just after the `n`.

### Fixed points

- A fixed point's test counts the readings that are still in, and treats freed points as new ones.
  "Determine" has the adjustment's own limit, but is judged at the adjusted coordinates. So a point
  that's `untested` can now and then be set free, and its row in the list has no shift or score.
- Only `f` or `fixed` shows the test, and not in the pager.
- A point's name is matched with its case. A blank name gets `Nothing was set free.`, and any other
  name but that of a point that's still fixed gets `That isn't a fixed point.`

### Quitting and interrupting

- Ctrl-C at the choices means quit, and Ctrl-D there ends the input.
- Ctrl-C or the end of the input cancels a step at the question about its point or its reason, with
  `Nothing was rejected.` or `Nothing was set free.`
- Between questions Ctrl-C does nothing, so it takes Ctrl-\ to stop a long readjustment. If the
  answers are piped in, Ctrl-C ends the program.
- Once a point is free, the question at quitting and the message at saving count both kinds of step,
  as in `0 rejections and 1 freed point`.
- If the pager fails, the report is printed.

### Saving

- A rejection's row has the numbers from when its observation was proposed. Its reason is the test's
  finding, and then the engineer's words if there are any.
- The list's name is checked first, and then the cleaned network's, by the same rules. If a name is a
  link, its folder is that of the file it leads to. A name that ends in `/` is a folder's.
- A folder that can't be written to is found only at the save. Without `--replace`, a save also fails
  if its name has been taken since the review began.
- If the list can't be saved, it's printed.
