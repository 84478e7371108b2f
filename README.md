# Blunder Review Console

This program helps a survey engineer find the bad readings in a control network of measured angles
and distances. It adjusts the network by least squares, and shows a report of how well each reading,
or observation, fits. Then it proposes the worst one for rejection. If you confirm, it adjusts again
and proposes the next. It also tests the fixed points, and lets you set a wrong one free.

At the end it saves a list of the rejections and the freed points, with their reasons, as CSV. If you
ask, it saves a cleaned copy of the network too.

## A first review

[examples/bridge.net](examples/bridge.net) is a small network with two bad readings. From the top of
this project, build the program and review it:

    stet build
    tmp/main examples/bridge.net rejections.csv

The report comes first. If it doesn't fit the screen, it opens in a pager, which you leave with `q`.
Then the program asks:

    Step 1: reject line 16 (distance B D)?
      Normalized residual -11.87, redundancy 0.535.
      The reading looks 48.7 mm too large.
    [y]es, [n]o, [r]eport, [s]ave and finish, [q]uit?

Answer `y`, and give `wrong prism` as your reason. After the next report, answer `y` to line 31 too,
and leave the reason blank. Testing is then complete, so answer `s`. That saves rejections.csv:

    step,line,observation,residual,unit,normalized,redundancy,reason
    "1","16","distance B D 737.931","-26.1","mm","-11.87","0.535","largest normalized residual above 3.29: wrong prism"
    2,31,angle E D A 113-25-33.6,12.5,sec,7.76,0.645,largest normalized residual above 3.29

You can also pipe the answers in, one on each line. This command does the same review, and saves over
that list:

    printf 'y\nwrong prism\ny\n\ns\n' | tmp/main examples/bridge.net rejections.csv --replace

## Answers and options

Type an answer at the choices, and then Enter. Only those that apply are offered.

| Answer | What it does |
|-|-|
| `y` | Asks for your reason, which may be blank, then rejects the observation and shows the new report |
| `n` | Keeps the observation. Testing stops there, since it distorts the other residuals |
| `f` | Shows the test of the fixed points, and lets you set one free. It needs three or more of them |
| `b` | Goes back a step, undoing a `y`, an `n` or the freeing of a point |
| `r` | Shows the report again |
| `s` | Saves the list, and with `--clean` the cleaned network, and finishes |
| `q` | Finishes without saving |

The command is `tmp/main NETWORK REJECTIONS`, with any of these options.

| Option | What it does |
|-|-|
| `--critical N` | Sets the critical value, which a normalized residual has to exceed to be proposed. It's 3.29 by default |
| `--floor N` | Sets the floor, which a reading's redundancy has to exceed for it to be tested. It's 0.01 by default |
| `--clean FILE` | Saves the cleaned network too |
| `--replace` | Allows saving over an existing list or FILE |

The pager is `$PAGER`, or else `less`. If the output isn't a terminal, there's no pager, and each
question goes there as a whole line. So to keep a log while you answer from the keyboard, add
`| tee -i log`. Ctrl-C needs the `-i`. Without it, Ctrl-C ends `tee`, and the review ends with it and
loses your steps.

The exit code is 0 after `s` or `q`. It's 1 if the input ends before either, or if FILE can't be
saved. It's 2 if the review can't begin, as when the network has a mistake or can't be adjusted. Nor
can it begin if the folder for the list or FILE is missing or isn't a folder, or if either's own name
is a folder.

## The network file

Each line is a point or an observation, in any order, and `#` starts a comment.
[examples/bridge.net](examples/bridge.net) is a whole file.

    fixed NAME EAST NORTH                    a known point, in metres. At least two are needed
    point NAME EAST NORTH                    a new point, with approximate coordinates
    distance FROM TO METRES SIGMA_MM         a horizontal distance on the grid
    angle AT FROM TO D-M-S SIGMA_SECONDS     a clockwise angle, such as 63-26-05.8

## The report

A residual is adjusted minus measured. The redundancy number r is the share of an error that shows
in the residual, and the normalized residual is residual / (sigma × √r). `WORST` marks the one that's
proposed, `high` the others above the critical value, and `untested` those whose redundancy doesn't
exceed the floor. An untested observation could be badly wrong without showing it, and can get a good
one proposed in its place.

## Warnings

A bad reading can get a good one proposed, so the proposal may name others. That never changes what's
proposed, or what `y` rejects. The warnings come in this order, and sizes ignore sign.

    The test can't tell it from line 7 (distance P A).

There's one of these for each observation whose normalized residual is within 0.1% of the proposal's,
even under the floor or the critical value.

    It may be dragged by line 5 (distance A P), which is untested but looks worse.

There's one of these for each untested observation whose normalized residual is more than 0.1% larger.

    Check line 9 (angle D C E) first: it's far from the file's coordinates.

A gross blunder, such as an angle that's 180° out, bends the whole network. So if the proposal's
normalized residual is over 100, each observation that's still in the adjustment is compared with the
value that the file's coordinates give for it. An angle's limit is 20°, and a distance's is a third of
that value. The one that's off by the largest multiple of its limit is named, if it's over the limit
and isn't the proposal. This is a hint, and isn't always right. Rough approximate coordinates can set
it off, and the remedy is to correct the file and start again.

If more than five warnings follow a proposal, counting those about fixed points, its first line is
printed again just before the choices.

## Fixed points

A fixed point that was disturbed or mistyped makes good readings look bad. So while three or more
points are fixed, the console asks of each: what if it alone were a new point, with the same readings?
`f` shows the answers, which are linear estimates from the current adjustment.

    Fixed point  Shift east  Shift north  Score
    A                     -            -      -  untested
    E             -102.9 mm      11.5 mm  10.87  suspect
    Which point do you want to set free, if any?

The shift is how far the point would move, and the score is the square root of the fall in the sum of
(residual / sigma)². A point is `untested` if the readings wouldn't then determine the network. It's
`suspect` if its score is above the critical value, and at least 99.9% of every tested reading's
normalized residual, ignoring sign. Each suspect gets this line before the choices, which never
changes the proposal:

    Fixed point E may be wrong. Type f to see its test.

Type the exact name of any fixed point and then your reason, or a blank name to leave them all fixed.
Setting a point free is a step. The report is the one that the file would give with `point` for that
`fixed`, and marks the point `freed`. Rejected readings stay out, and testing resumes even after `n`.
The list gets a row with the file's coordinates, and the shift's length and the score before the step:

    1,3,fixed C 1710.4600 1560.8500,72.6,mm,18.81,,set free: kerb relaid

## The cleaned network

With `--clean FILE`, `s` saves the list and then FILE. That's the network's text as it was read at the
start, byte for byte, except that a freed point's `fixed` becomes `point`, and a rejected reading's
line is made a comment:

    point C 1710.460 1560.850
    # rejected: distance A P 361.706 3

So the list's line numbers fit both files, and a new review of FILE begins with the residuals and
coordinates of your last report. FILE can't be the network itself or the list, by any name or link,
even with `--replace`. To clean a network in place, save it under another name and then move it.

If the list can't be saved, FILE isn't written and the review goes on. If the list is saved but FILE
can't be, the cause is given and the review ends with exit code 1.

## Limits

### Networks that are refused

- The network file has to be UTF-8, even in its comments. The refusal doesn't give the line.
- A fixed point that's far out can get the review refused at the start, with a good reading blamed.
  It needn't be kilometres out: 100 m is enough, beside a leg of 50 m.
- A tiny sigma, such as 0.001" for an angle, can get a sound traverse called undetermined.
- An adjustment is given up after 500 rounds. In each round, the correction to the coordinates is
  halved until it improves the fit. With more than 1,000 new points, the adjustment is also given up
  at the 20th round whose correction is cut to an eighth or less. That's what a distance in
  millimetres does, and often one that's ten times too long. Now and then a distance in feet or an
  angle that's 180° out does it too, above all in a long, narrow network. The review or the step is
  then refused, and the reading that fits the file's coordinates worst is named.
- A gross blunder can get a good reading proposed whose rejection is then refused. The review can go
  no further until you correct the file.

### Results that can mislead

- Two fixed points can't be tested, so an error in either can only show up as bad readings.
- A bad reading can make a good fixed point suspect, above all in a traverse. So can a wrong fixed
  point nearby, so compare the scores.
- An adjustment has converged when its last correction changes the readings by at most 0.01 standard
  deviations, and its residuals are as near to those of its coordinates. Beside a gross blunder, the
  limit is about a ten-thousandth of that blunder. So beside one of about 3 km or more, a point that
  can't be solved may still be given coordinates in the report.

### Time

- Testing takes time for each fixed point. With 30 among 10,000 points, a step takes up to about half
  as long again as it would untested. With 1,000 in a grid of that size, it takes a few seconds.
- Long lines across a large network take time too. In that grid, 100 long distances or sights to 30
  landmarks make a step about twice as long, and 300 long distances at random about ten times.

### Files and output

- The list's line numbers are those of the network as it was read at the start, even if you edit the
  file during the review.
- If standard output can't be written, the exit code is 101, though the list may have been saved. If
  it's a pipe whose reader has gone, the review ends at once with 141.
- `--replace` saves through a link, to the file that it leads to. So another program that makes the
  list's name or FILE a link to the network, at the instant of the save, can destroy the network. A
  link from FILE to the list can destroy the list in the same way.

## How far to trust it

### Proved

The compiler proves these rules for every input. They say what's done with the residuals,
redundancy numbers and scores. Working out those numbers is only tested.

- The proposal has the largest normalized residual, ignoring sign, of the observations whose
  redundancy exceeds the floor, and it's above the critical value. If there is such an observation,
  one is proposed, unless you've just declined it.
- An observation with a redundancy of 0.001 or less is never proposed, whatever the options.
- A rejection takes out the proposed observation and no other. It happens only after you typed `y` or
  `yes` to a question that named that observation's line, and one yes rejects only one.
- A point is set free only after you chose `f` and typed its name. That takes no observation out and
  puts none back, and a rejection frees no point. In every adjustment, at least two points are still
  fixed, and each of those has exactly the file's coordinates. That the solver holds them, and the
  marks in the report, are only tested.
- A fixed point is suspect just when its score meets the rule under "Fixed points", and each suspect
  gets its warning before the choices. That no other point gets one, the warnings' order and the
  table are only tested.
- No adjustment has fewer observations than unknowns, counting each observation once and two
  unknowns for each new or freed point. A step is refused only if the adjustment after it fails, and a
  refused step changes nothing.
- Going back restores exactly the state before the step.
- The review uses your critical value and floor. Testing is never called complete while a tested
  observation is above the critical value. When it's complete, you're told how many were untested,
  if any were.
- Any other observation whose normalized residual is at least as large as the proposal's, ignoring
  sign, is named in the question, even if it's untested. Those that are up to 0.1% smaller are all
  found too, but naming them is only tested. So are the rest of the warnings' words, and the choice
  of a reading to check.
- However many warnings there are, the proposal's first line is printed with at most seven lines
  between it and the choices. After an answer that isn't a choice, only the choices are repeated.
- `q` drops rejections or freed points only if you then answer `y` or `yes`. If your input ends or
  breaks instead, they're printed. The text that's printed, and Ctrl-C, are only tested. This doesn't
  cover killing the program: Ctrl-\ during a readjustment loses your steps without printing them.
- The list that's saved is of the state in which you chose `s`. It has one row for each observation
  that's out of the adjustment, one for each freed point and no other, with its line and the reason
  that you gave for it. The row's other cells, and the CSV's quoting, are only tested.
- The cleaned network is saved only after the list has been, from the same state and the text that
  was reviewed. It has as many lines as that text, and a line differs just if the list gives its
  number. With no steps it's a plain copy. What a changed line becomes is only tested.
- Apart from what your pager does, saving the list and the cleaned network are the only ways that a
  file is changed. They replace a file only with `--replace`. A review that's refused at the start,
  with exit code 2, only reads.

In all of these, an observation's or a point's line is the number that it got when the file was read.
That it's the right line of the file is only tested.

### Checked as it runs

The program makes these checks itself, and it's proved that they can't be skipped.

- At every adjustment, the redundancy numbers sum to the degrees of freedom, within 0.0005, and the
  iteration has converged. If not, the network or the step is refused. Adding up the numbers and
  measuring the convergence are only tested. Converging doesn't show that the coordinates are right:
  from a rough start, a point can settle in the wrong place and make good readings look bad.
- Just before it replaces a file, it asks the system whether that's the network file, by any name or
  link, and if so it doesn't save. Before it replaces FILE, it also asks whether that's the list.
  Another program could still change a link between that check and the save (see "Limits").

### Only tested

Tests cover the rest, on chosen and generated inputs, but nothing proves it.

- The network file and your answers are read correctly.
- The least-squares arithmetic is right. That includes a fixed point's shift and score, which are
  compared with a plain model, and whether the point is untested.
- A sound network, step or save is accepted. An undetermined network or a missing folder is refused.
- An adjustment is given up when "Limits" says, and a step in a large network takes seconds.
- A network file that's renamed during the review isn't saved over.
- A refused name's message speaks of the right file.
- A new review of the cleaned network begins with the last report's residuals and coordinates, to the
  last bit.
- When the output isn't a terminal, the log and the screen get whole lines.
- The report and the prompts say the right things, including the critical value that they print. The
  warnings are compared with a plain model.
- Whole reviews agree with a plain model, which makes each rejected line a comment, writes `point`
  for each freed `fixed`, and adjusts afresh.

## Working on the program

[SPEC.md](SPEC.md) is the owner's brief, and [NOTES.md](NOTES.md) has the rules that a change has to
keep. `stet prove --thorough` proves the claims, and `stet test --thorough --scripts` runs every test.

| In src/ | What it does |
|-|-|
| main | Reads the command line, and chooses the exit code |
| session, dialog | Hold the conversation, on a terminal or through pipes |
| status, report | Word the proposal with its warnings, and the report |
| review | Keeps the state of a review, and takes or undoes a step |
| snooping, screening, control | Choose the proposal, the reading to check and the suspect points |
| adjustment | Adjusts a network, or says why it can't be |
| least_squares, shifts, effort | Iterate, estimate a fixed point's shift and decide when to give up |
| ordering, envelope, geometry | Order the unknowns, solve the equations and work out readings |
| network, network_file | Describe a network, and read its file |
| saving | Decides where a file may be saved, and writes it |
| rejection_list, cleaned_network | Make the text of the two files |

A module's tests are beside it. Those in src/scenes/ run whole reviews on a simulated machine. The
scripts in test/ run the built program, on a real disk and terminal and with large networks.
