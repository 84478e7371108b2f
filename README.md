# Blunder Review Console

Finds the bad readings in a survey control network of angles and distances. It adjusts the network
by least squares, and pages a report of every observation's residual, normalized residual and
redundancy number. Then it proposes the worst observation for rejection. If you confirm, it adjusts
again and proposes the next. At the end it saves the rejections, with their reasons, as CSV.

    stet build
    tmp/main examples/bridge.net rejections.csv

After the report, it asks:

    Step 1: reject line 16 (distance B D)?
      Normalized residual -11.87, redundancy 0.535.
      The reading looks 48.7 mm too large.
    [y]es, [n]o, [r]eport, [s]ave and finish, [q]uit?

| Answer | What it does |
|-|-|
| `y` | Asks for your reason, which may be blank, then rejects the observation and shows the new report |
| `n` | Keeps the observation. Testing stops there, since it distorts the other residuals |
| `b` | Goes back a step, undoing a `y` or an `n` |
| `r` | Shows the report again |
| `s` | Saves the list and finishes |
| `q` | Finishes without saving |

Answers can be piped in too, one on each line:

    printf 'y\nwrong prism\ny\n\ns\n' | tmp/main examples/bridge.net rejections.csv --replace

`--critical N` sets the critical value (3.29), `--floor N` the redundancy floor (0.01), and
`--replace` allows saving over an existing list. The pager is `$PAGER`, or else `less`. The exit code
is 0 after `s` or `q`, 1 if the input ends before either, and 2 if the review can't begin.

## The network file

Each line is a point or an observation, in any order, and `#` starts a comment.
[examples/bridge.net](examples/bridge.net) is a whole file.

    fixed NAME EAST NORTH                    a known point, in metres. At least two are needed
    point NAME EAST NORTH                    a new point, with approximate coordinates
    distance FROM TO METRES SIGMA_MM         a horizontal distance on the grid
    angle AT FROM TO D-M-S SIGMA_SECONDS     a clockwise angle, such as 63-26-05.8

## The report

A residual is adjusted minus measured. The redundancy number r is the share of an error that shows
in the residual, and the normalized residual is residual / (sigma × √r). `WORST` marks the one that's
proposed, `high` the others above the critical value, and `untested` those whose redundancy doesn't
exceed the floor. An untested observation could be badly wrong without showing it.

## How far to trust it

**Proved,** taking the adjustment's numbers as they come:
- The proposal has the largest normalized residual, ignoring sign, of the observations whose
  redundancy exceeds the floor, and it's above the critical value. If there is such an observation,
  one is proposed, unless you've just declined it.
- An observation with a redundancy of 0.001 or less is never proposed, whatever the options.
- A rejection takes out the proposed observation and no other, and happens only when your last
  command was yes. The review's rejections are exactly the observations that are left out.
- No adjustment has fewer observations than unknowns, and a refused step changes nothing.
- Going back restores exactly the state before the step.

**Checked at every adjustment:** the redundancy numbers sum to the degrees of freedom, within 0.0005.
If they don't, the network or the step is refused.

**Only tested:** reading the file; the least-squares arithmetic; that a sound network or step is
accepted, and an undetermined one refused; what the report, the prompts and the saved list say; and
that the network file is never saved over.
