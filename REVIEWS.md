# Reviews

## 2027-01-07, at 2963b05

### What I tried

- 4,000 generated networks of 3 to 9 points, with random answers, odd names, repeated readings,
  byte-order marks and mixed line ends. Each saved review's cleaned file was right to the byte, and a
  new review of it began with the last report. The last report and the fixed points' test matched a
  separate adjustment (by QR) in all but nine. In six, the model itself gave no answer. In three, it
  differed over a fixed point: by 11 mm in a shift of 10 m, and twice over whether it's `untested`.
- Gross blunders in `examples/bridge.net`, 1,400 traverses and large grids. Sound traverses of up to
  10,000 points, stations with 10,000 targets, extreme sigmas, and empty or all-fixed networks.
- The list and `--clean` FILE as links, pipes, devices, folders, each other and the network, both at
  the start and changed during the review. A full disk, and the network piped in.
- A real terminal with `less`: Ctrl-C, Ctrl-Z, Ctrl-\, a pasted reason, signals and redirected output.

I found no wrong proposal, list or cleaned network, and no panic.

### Bugs, worst first

**1. One distance typed in millimetres keeps a large network silent for minutes.** This prints a sound
grid of 10,000 points:

    n = 100
    for i in range(n):
        for j in range(n):
            print("fixed" if i in (0, n-1) and j in (0, n-1) else "point", f"P{i}_{j}", 300*i, 300*j)
            for a, b, m in (i+1, j, 300), (i, j+1, 300), (i+1, j+1, 424.2641):
                if a < n and b < n: print(f"distance P{i}_{j} P{a}_{b} {m} 2")
            if max(i, j) < n-1: print(f"angle P{i}_{j} P{i}_{j+1} P{i+1}_{j} 90-00-00 2")

Save it as grid.net, and `echo q | tmp/main grid.net list.csv` takes 1.1 s. Then change the 300 in
line 25102, `distance P50_50 P51_50 300 2`, to 300000.

- Right: line 25102 is named within seconds. A lost decimal point is the kind of slip that the console
  is for, README.md speaks of networks of this size, and the message needs only the file's coordinates.
- Seen: nothing is printed for 86 s, and then `the adjustment doesn't converge, and line 25102 …`.
  Irregular grids with the same slip, run up to four at a time, took 22 s at 3,600 points, 85 to 103 s
  at 10,000, and **7½ minutes** at 22,500 (7 s without it). Only one line is named in a run.

**2. Keeping a log with `tee` garbles the report and the proposal on the screen.** On a terminal (I
used tmux), run `tmp/main examples/bridge.net list.csv | tee log`, and answer from the keyboard.

- Right: each line starts at the left margin, as it does without `tee`. The spec asks for a program
  that prints whole lines, and the engineer has to read the proposal to answer it.
- Seen: each line starts where the one before it ended, so the tables and the proposal run down the
  screen in steps and wrap in the middle of numbers. It happened in 3 of 10 runs on bridge.net, and in
  the one run on a grid of 900 points. The answers still work.

**3. A FILE that's a hard link to the list isn't refused.** This one loses nothing. Run
`touch list.csv; ln list.csv clean.net`, and then review with `list.csv --clean clean.net --replace`.

- Right: exit code 2, since NOTES.md says that the list is refused as FILE "by any name or link". A
  symbolic link to the list is refused, and so is a hard link to the network.
- Seen: the review runs, and `s` exits with 0. The two names become separate files, each correct.

### For the owner to decide

These follow from limits that README.md or NOTES.md names, or look deliberate. I saw each one.

- **Ctrl-\ drops every step.** NOTES.md gives it as the way to stop a long readjustment. Pressed
  during the second rejection, it ended the program with the first neither saved nor printed. SIGHUP
  at a question does print the list, but a terminal that has been closed can't show it.
- **A rough coordinate can get a good reading rejected, and a point put on the wrong side.** The
  readings below are exact for P at 480, 60. Line 6 is proposed at 930.72, with the other two named as
  alike and no "Check" line. After `y`, testing is "complete" (2 of 2 untested) with P 120 m out.

      fixed A 0 0
      fixed B 500 10
      fixed C 1000 0
      point P 480 -20
      distance A P 483.735 3
      distance B P 53.852 3
      distance C P 523.450 3

- **A gross blunder can leave nothing to reject.** In 200 traverses with one distance in feet, 20 were
  refused at the start. In 62 more, a good reading was proposed and `y` was refused, so the review could
  go no further. The bad line was named each time, but can only be taken out by editing the file.
- **Beside a 3 km blunder, a point that can't be solved gets coordinates.** Fix A at 0, 0 and B at
  100, 0, and put P near 50, 1, with distances of 49.998 and 49.999 from them. That's refused. Add
  `distance A B 3100 2`, and P is reported at 49.9995, -2.0677.
- **A fixed point that's 10 km out** got a grid refused at the start, with a good distance blamed.
- **A link that changes during the save can destroy the network.** With `--replace`, and another
  program switching the list's link to and from the network without pause, it did in 5 of 200 runs.
- **One byte that isn't UTF-8 refuses the file,** even in a comment, such as a `°` in Windows-1252. The
  message doesn't give the line.
