# Reviews

## 2027-01-07, at 2963b05

### What I tried

- 4,000 generated networks of 3 to 9 points, with random answers, odd names, repeated readings,
  byte-order marks and mixed line ends. Each saved review's cleaned file was right to the byte, and a
  new review of it began with the last report. The last report and the fixed points' test matched a
  separate adjustment (by QR) in all but nine. In six, the model itself gave no answer. In three, it
  differed over a fixed point: by 11 mm in a shift of 10 m, and twice over whether it's `untested`.
- Gross blunders in `examples/bridge.net`, 1,400 traverses and large grids. Sound traverses of up to
  10,000 points, stations with 10,000 targets, extreme sigmas, and empty or all-fixed networks.
- The list and `--clean` FILE as links, pipes, devices, folders, each other and the network, both at
  the start and changed during the review. A full disk, and the network piped in.
- A real terminal with `less`: Ctrl-C, Ctrl-Z, Ctrl-\, a pasted reason, signals and redirected output.

I found no wrong proposal, list or cleaned network, and no panic.

### Bugs, worst first

**1. One distance typed in millimetres keeps a large network silent for minutes.** This prints a sound
grid of 10,000 points:

    n = 100
    for i in range(n):
        for j in range(n):
            print("fixed" if i in (0, n-1) and j in (0, n-1) else "point", f"P{i}_{j}", 300*i, 300*j)
            for a, b, m in (i+1, j, 300), (i, j+1, 300), (i+1, j+1, 424.2641):
                if a < n and b < n: print(f"distance P{i}_{j} P{a}_{b} {m} 2")
            if max(i, j) < n-1: print(f"angle P{i}_{j} P{i}_{j+1} P{i+1}_{j} 90-00-00 2")

Save it as grid.net, and `echo q | tmp/main grid.net list.csv` takes 1.1 s. Then change the 300 in
line 25102, `distance P50_50 P51_50 300 2`, to 300000.

- Right: line 25102 is named within seconds. A lost decimal point is the kind of slip that the console
  is for, README.md speaks of networks of this size, and the message needs only the file's coordinates.
- Seen: nothing is printed for 86 s, and then `the adjustment doesn't converge, and line 25102 …`.
  Irregular grids with the same slip, run up to four at a time, took 22 s at 3,600 points, 85 to 103 s
  at 10,000, and **7½ minutes** at 22,500 (7 s without it). Only one line is named in a run.

**2. Keeping a log with `tee` garbles the report and the proposal on the screen.** On a terminal (I
used tmux), run `tmp/main examples/bridge.net list.csv | tee log`, and answer from the keyboard.

- Right: each line starts at the left margin, as it does without `tee`. The spec asks for a program
  that prints whole lines, and the engineer has to read the proposal to answer it.
- Seen: each line starts where the one before it ended, so the tables and the proposal run down the
  screen in steps and wrap in the middle of numbers. It happened in 3 of 10 runs on bridge.net, and in
  the one run on a grid of 900 points. The answers still work.

**3. A FILE that's a hard link to the list isn't refused.** This one loses nothing. Run
`touch list.csv; ln list.csv clean.net`, and then review with `list.csv --clean clean.net --replace`.

- Right: exit code 2, since NOTES.md says that the list is refused as FILE "by any name or link". A
  symbolic link to the list is refused, and so is a hard link to the network.
- Seen: the review runs, and `s` exits with 0. The two names become separate files, each correct.

### For the owner to decide

These follow from limits that README.md or NOTES.md names, or look deliberate. I saw each one.

- **Ctrl-\ drops every step.** NOTES.md gives it as the way to stop a long readjustment. Pressed
  during the second rejection, it ended the program with the first neither saved nor printed. SIGHUP
  at a question does print the list, but a terminal that has been closed can't show it.
- **A rough coordinate can get a good reading rejected, and a point put on the wrong side.** The
  readings below are exact for P at 480, 60. Line 6 is proposed at 930.72, with the other two named as
  alike and no "Check" line. After `y`, testing is "complete" (2 of 2 untested) with P 120 m out.

      fixed A 0 0
      fixed B 500 10
      fixed C 1000 0
      point P 480 -20
      distance A P 483.735 3
      distance B P 53.852 3
      distance C P 523.450 3

- **A gross blunder can leave nothing to reject.** In 200 traverses with one distance in feet, 20 were
  refused at the start. In 62 more, a good reading was proposed and `y` was refused, so the review could
  go no further. The bad line was named each time, but can only be taken out by editing the file.
- **Beside a 3 km blunder, a point that can't be solved gets coordinates.** Fix A at 0, 0 and B at
  100, 0, and put P near 50, 1, with distances of 49.998 and 49.999 from them. That's refused. Add
  `distance A B 3100 2`, and P is reported at 49.9995, -2.0677.
- **A fixed point that's 10 km out** got a grid refused at the start, with a good distance blamed.
- **A link that changes during the save can destroy the network.** With `--replace`, and another
  program switching the list's link to and from the network without pause, it did in 5 of 200 runs.
- **One byte that isn't UTF-8 refuses the file,** even in a comment, such as a `°` in Windows-1252. The
  message doesn't give the line.

## 2027-01-07, at 141d799

### What I tried

I looked where the review above didn't, and didn't try its bugs again.

- Sound networks of up to 22,500 points in other shapes: street traverses, detail surveys, monitoring
  from a ring of stations, sights to shared landmarks, and a few long lines across a local network.
- 4,000 generated traverses and meshes, with short legs, side shots and blunders of up to 10 m or 10°.
  I ran them again shuffled, on grid coordinates in the millions and with closer approximations, and
  the residuals agreed. Two were refused as undetermined, and an exact rank confirmed both. Ten
  traverses had a step refused, as in the limit above on gross blunders. I also put one fixed point
  0.1 to 100 m out in 1,100 networks.
- Options in any order, odd values and file names, stray line ends and marks, repeated readings,
  reasons that look like formulas, and a second review of a cleaned network.
- On a terminal: a small screen, `more`, a missing pager, Ctrl-C in the pager, and typing ahead.

I found no proposal that breaks the spec's rule, and no wrong list or cleaned network.

### Bugs

**1. A few long distances make a large, sound network take minutes at every step.** Take grid.net from
the first bug above, without the slip, and append what this prints. It's 24 correct distances from one
station, of 6 to 17 km, on top of 39,402 readings.

    for i in range(10, 100, 20):
        for j in range(10, 100, 20):
            d = 300 * ((i-50)**2 + (j-50)**2) ** 0.5
            if d: print(f"distance P50_50 P{i}_{j} {d:.4f} 10")

Then run `echo q | tmp/main grid.net list.csv`.

- Right: the report within seconds. Tying a local network together with long lines is ordinary
  practice, and README.md speaks of networks of this size. It takes 1.5 s without the 24 lines, and
  1.9 s with them if P50_50 is `fixed`, which is only two unknowns fewer.
- Seen: nothing is printed for **183 s**, and then the report comes. Memory goes from 118 to 425 MB.
  There's no blunder and the adjustment converges, so this isn't the first bug above. With line 25102
  made 50 mm too long, the proposal came after 246 s, and rejecting it took another 203 s.
- Other shapes do it too. These were run three at a time. A primary network of 56 distances over the
  same grid, between every 20th point, took 110 s. With 85 over a grid of 22,500 points, I stopped it
  at 280 s (10 s without them). One angle from each station to one of 30 landmarks took 25 s at 10,000
  points. At 3,600 points, 24 long distances take it from 0.3 s to 6 s.

### For the owner to decide

These follow from limits that README.md or NOTES.md names, or could be deliberate. I saw each one.

- **A fixed point needn't be kilometres out to get the review refused.** README.md and the ticket give
  the limit as kilometres. It happened in 88 of 284 networks with a point 100 m out, and in 26 of 287
  with one 10 m out, nearly all of those beside a leg of 8 m. Below, C's east should be 150. The
  message blames line 12, a good angle, and says nothing of fixed points.

      fixed A 0 -200
      fixed B 0 0
      point P 100 0
      point Q 100 100
      fixed C 50 100
      fixed D 150 300
      distance B P 100 3
      distance P Q 100 3
      distance Q C 50 3
      angle B A P 270-00-00 2
      angle P B Q 90-00-00 2
      angle Q P C 270-00-00 2
      angle C Q D 90-00-00 2

- **You can be asked to confirm a proposal that isn't on the screen.** In a straight traverse of 25
  legs between two fixed points, with one distance 100 mm out, 24 lines of "The test can't tell it
  from …" follow the proposal, unpaged. On a screen of 24 rows, every reading in view is one that `y`
  won't reject. With `> log`, only the choices are shown, and `y` still rejects.
- **Holding an angle with a tiny sigma can get a sound network called undetermined.** Take a straight
  open traverse of 30 points, T0 to T29, 100 m apart, with the first two fixed and sigmas of 3 mm and
  2". Give the last angle a sigma of 0.001, and "the observations don't determine point T28". With
  0.01 it's accepted. The message sends the engineer looking for a missing reading.
- **A network that's edited during the review gets no warning.** I added a line at its top before `s`.
  The list then said line 16, which had become a good distance. The cleaned network is made from the
  old text, as the ticket asks, so it lacks the edit.
