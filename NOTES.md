# Notes

## Open questions about the spec

None.

## Rules that must always hold

1. A step removes at most one observation: the one that I was shown and confirmed.
2. The one proposed has the largest normalized residual, ignoring sign, of those whose redundancy
   exceeds the floor, and it's above the critical value. If there is such a one, it's proposed.
3. An observation with nearly zero redundancy is never proposed.
4. I'm never left with fewer observations than unknowns. Such a step is refused and changes nothing.
5. The redundancy numbers sum to the degrees of freedom, within rounding.
6. Going back gives me exactly what I had before the step.
7. The saved list has each freed point and each rejected reading once, with its reason, and nothing
   else. Saving never destroys my network file, and the cleaned network never destroys the list.
8. A warning never changes which observation is proposed, or what my yes rejects.
9. Any other observation whose normalized residual is at least as large as the proposal's, ignoring
   sign, is named beside it.
10. A review that's refused at the start changes no file.
11. A fixed point keeps the file's coordinates until I set it free by name, and at least two always
    stay fixed.
12. Setting a point free takes no reading out and puts none back.
13. The cleaned network differs from the one that I reviewed in just the lines that the saved list
    names.
14. A new review of it begins with the residuals and coordinates of my last report.
15. However many warnings there are, the proposal is named near the choices.
16. A refused name's message speaks of the file that it was meant for.

## Other rules

- The spec's "section" is an observation.
- The normalized residual is Baarda's, which trusts the standard deviations in the file. The floor
  can't go below 0.001, or "nearly zero" would mean nothing.
- After a declined proposal, the engineer can set a point free, go back or save. The runner-up isn't
  offered, since it's often a good reading that the declined one has dragged along.
- Declining has no step number, so a point that's set free next takes the declined proposal's. The
  declined observation may then be proposed again, and `b` returns to just after the `n`.
- A step is also refused if the observations that remain are numerous enough but can't be adjusted.
- A fixed point's test counts the readings that are still in, and treats freed points as new ones.
  "Determine" has the adjustment's own limit, but is judged at the adjusted coordinates. So a point
  that's `untested` can now and then be set free, and its row in the list has no shift or score.
- A point's name is matched with its case. Only `f` or `fixed` shows the test, and not in the pager.
  A blank name gets `Nothing was set free.`, as do Ctrl-C and the end of input at either question.
  Any other name but that of a point that's still fixed gets `That isn't a fixed point.`
- If the network can't be adjusted with a point free, that step is refused and changes nothing.
- Among outliers that the test can't tell apart, rounding decides which is proposed, or the file's
  order if they're exactly equal.
- An observation whose redundancy is under 0.0005 has no normalized residual. It shows `-`, and only
  the "Check" line can name it beside a proposal.
- For the "Check" line, multiples of a limit are compared to nine places. So a reading that's exactly
  at its limit isn't over it, and of two that are equally far, the first in the file is taken.
- Every adjustment starts from the file's approximate coordinates. If it doesn't converge, the
  message names the observation that fits those coordinates worst.
- After a refused step, the same observation is still the proposal.
- Quitting with rejections or freed points asks for confirmation. Ctrl-C at the choices means quit,
  and at the question about a reason it cancels that step. Between questions it does nothing, so it
  takes Ctrl-\ to stop a long readjustment. If the answers are piped in, Ctrl-C ends the program.
- Once a point is free, the question at quitting and the message at saving count both kinds of step,
  as in `0 rejections and 1 freed point`.
- Ctrl-D at the choices ends the input. If the input ends or breaks, nothing is saved, and any
  rejections and freed points are printed as the list.
- A rejection's row has the numbers from when its observation was proposed. Its reason is the test's
  finding, and then the engineer's words if there are any. A declined observation isn't listed.
- If the list's name is a link, its folder is that of the file it leads to. A name that ends in `/`
  is a folder's, and is refused. A folder that can't be written to is found only at the save.
- A save fails if the list's name has come to mean the network file since the review began.
- If a save fails, the list is printed and the review goes on. If the pager fails, the report is
  printed.
- The `--clean` file's name is checked after the list's, by the same rules.
- The cleaned network isn't saved if its name has come to mean the network file or the list since the
  review began, or without `--replace` if it has been taken. The list stays, and the exit code is 1.
