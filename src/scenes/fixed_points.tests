// Testing the fixed points with `f`, and setting one free.
import server/scenarios { becomes_true, read_file, run_command, start_command, write_file }
import ../main { conversation, saved_after, with_tool }
import ../samples
import ./bridge { header }

const which_point = "Which point do you want to set free, if any?"

test "a fixed point's name can have spaces around it, and the choice can be typed in full"
    with scenarios {
  with_tool(() => {
    expect saved_after(samples.disturbed, "fixed\n  C \n kerb relaid \ns\n")
      == "{header}1,3,fixed C 1710.4600 1560.8500,72.6,mm,18.81,,set free: kerb relaid\n"
  })
}

test "nothing is set free if the name is blank, or the input ends at either question"
    with scenarios {
  with_tool(() => {
    printed = conversation(samples.disturbed, each("f\n", "f\n  \n", "f\nC\n"))
    expect printed.count("Nothing was set free.\n") == 1 and printed.count("Observations:") == 1
    expect printed.ends_with("[q]uit?\n")
  })
}

test "a freed point is printed if the input ends, or the list can't be saved" with scenarios {
  with_tool(() => {
    write_file("site.net", samples.disturbed)
    row = "1,3,fixed C 1710.4600 1560.8500,72.6,mm,18.81,,set free\n"
    ended = run_command("site.net out.csv", input: "f\nC\n\nq\nn\n")
    expect ended.exit_code == 1 and ended.stdout.ends_with(row)

    review = start_command("site.net out.csv")
    review.type_text("f\nC\n\n")
    expect becomes_true(1s, () => review.stdout().contains("Testing is complete"))
    write_file("out.csv", "taken")
    review.type_text("s\n")
    expect becomes_true(1s, () => review.stderr().contains("That list wasn't saved"))
    expect review.stdout().contains(row)
  })
}

test "a disturbed point is named, tested and set free" with scenarios {
  network = samples.disturbed

  with_tool(() => {
    expect conversation(network, "f\nC\nkerb relaid\ns\n") == """
      Observations: 14  Rejected: 0  Unknowns: 4
      Step 1: reject line 20 (angle Q P C)?
        Normalized residual 13.19, redundancy 0.433.
        The reading looks 40.1 sec too small.
        Fixed point C may be wrong. Type f to see its test.
      [y]es, [n]o, [f]ixed points, [r]eport, [s]ave and finish, [q]uit?
      Fixed point  Shift east  Shift north  Score
      A              -25.8 mm      20.9 mm   7.60
      B                4.2 mm     -29.2 mm   8.93
      C              -57.8 mm      44.0 mm  18.81  suspect
      D               27.8 mm      20.1 mm  10.86
      {which_point}
      Your reason, if you know one?
      Observations: 14  Rejected: 0  Unknowns: 6
      Testing is complete: no tested observation is above 3.29.
      [f]ixed points, [b]ack, [r]eport, [s]ave and finish, [q]uit?
      Saved 0 rejections and 1 freed point.

      """

    expect read_file("out.csv")
      == "{header}1,3,fixed C 1710.4600 1560.8500,72.6,mm,18.81,,set free: kerb relaid\n"
  })
}

test "a point can be set free after no, and going back undoes one and then the other"
    with scenarios {
  // B has been moved by some 60 mm. The readings are all good.
  network = """
    fixed A 1000.000 1000.000
    fixed B 1620.460 1085.300
    fixed C 1710.400 1560.900
    fixed D 905.800 1480.600
    point P 1215 1291
    point Q 1440 1385
    distance A P 361.744 3
    distance B P 454.308 3
    distance D P 363.120 3
    distance B Q 349.879 3
    distance C Q 322.357 3
    distance D Q 542.864 3
    distance P Q 243.904 3
    distance C P 564.031 3
    angle A D P 47-36-50.3 2
    angle B A Q 66-48-15.0 2
    angle C B Q 46-14-53.9 2
    angle D C P 37-13-56.8 2
    angle P A Q 210-42-20.3 2
    angle Q P C 169-43-14.4 2
    """

  proposal = """
    Step 1: reject line 8 (distance B P)?
      Normalized residual -14.29, redundancy 0.814.
      The reading looks 47.5 mm too large.
      Fixed point B may be wrong. Type f to see its test.
    [y]es, [n]o, [f]ixed points, [r]eport, [s]ave and finish, [q]uit?
    """

  with_tool(() => {
    expect conversation(network, "n\nf\nB\n\nb\nb\nq\n") == """
      Observations: 14  Rejected: 0  Unknowns: 4
      {proposal}
      You kept the worst observation, so testing stops here. It distorts the others' residuals.
        Fixed point B may be wrong. Type f to see its test.
      [f]ixed points, [b]ack, [r]eport, [s]ave and finish, [q]uit?
      Fixed point  Shift east  Shift north  Score
      A              -31.9 mm      45.8 mm  13.77
      B               41.2 mm     -45.9 mm  25.53  suspect
      C              -34.4 mm      25.8 mm  11.17
      D              -25.6 mm      31.7 mm  13.75
      {which_point}
      Your reason, if you know one?
      Observations: 14  Rejected: 0  Unknowns: 6
      Testing is complete: no tested observation is above 3.29.
      [f]ixed points, [b]ack, [r]eport, [s]ave and finish, [q]uit?
      Observations: 14  Rejected: 0  Unknowns: 4
      You kept the worst observation, so testing stops here. It distorts the others' residuals.
        Fixed point B may be wrong. Type f to see its test.
      [f]ixed points, [b]ack, [r]eport, [s]ave and finish, [q]uit?
      Observations: 14  Rejected: 0  Unknowns: 4
      {proposal}

      """
  })
}

test "a freed point counts as a step, and is printed with the rejections if the input ends"
    with scenarios {
  network = samples.disturbed_and_misread

  with_tool(() => {
    expect conversation(network, "f\nC\nkerb relaid\ny\nwrong prism\n") == """
      Observations: 14  Rejected: 0  Unknowns: 4
      Step 1: reject line 20 (angle Q P C)?
        Normalized residual 12.90, redundancy 0.433.
        The reading looks 39.2 sec too small.
        Fixed point C may be wrong. Type f to see its test.
      [y]es, [n]o, [f]ixed points, [r]eport, [s]ave and finish, [q]uit?
      Fixed point  Shift east  Shift north  Score
      A                6.7 mm      30.5 mm   9.75
      B               -6.6 mm     -42.7 mm  10.26
      C              -64.2 mm      34.3 mm  20.53  suspect
      D               25.1 mm      10.5 mm   9.85
      {which_point}
      Your reason, if you know one?
      Observations: 14  Rejected: 0  Unknowns: 6
      Step 2: reject line 7 (distance A P)?
        Normalized residual 9.94, redundancy 0.503.
        The reading looks 42.0 mm too small.
      [y]es, [n]o, [f]ixed points, [b]ack, [r]eport, [s]ave and finish, [q]uit?
      Your reason, if you know one?
      Observations: 13  Rejected: 1  Unknowns: 6
      Testing is complete: no tested observation is above 3.29.
      [f]ixed points, [b]ack, [r]eport, [s]ave and finish, [q]uit?
      step,line,observation,residual,unit,normalized,redundancy,reason
      1,3,fixed C 1710.4600 1560.8500,72.8,mm,20.53,,set free: kerb relaid
      2,7,distance A P 361.706,21.2,mm,9.94,0.503,largest normalized residual above 3.29: wrong prism

      """
  })
}

test "a suspect shows when testing is complete, and the last two fixed points aren't offered"
    with scenarios {
  // B is some 10 mm out, which is too little to get any reading proposed.
  network = """
    fixed A 1000.000 1000.000
    fixed B 1620.504 1085.238
    fixed C 1710.400 1560.900
    point D 906 1481
    point P 1215 1291
    point Q 1440 1385
    distance A P 361.745 3
    distance B P 454.310 3
    distance D P 363.115 3
    distance B Q 349.885 3
    distance C Q 322.357 3
    distance D Q 542.864 3
    distance P Q 243.906 3
    distance C P 564.034 3
    angle A D P 47-36-47.8 2
    angle B A Q 66-48-14.7 2
    angle C B Q 46-14-50.7 2
    angle D C P 37-13-53.0 2
    angle P A Q 210-42-19.1 2
    angle Q P C 169-43-13.6 2
    """

  with_tool(() => {
    expect conversation(network, "f\nB\n\nf\nq\ny\n") == """
      Observations: 14  Rejected: 0  Unknowns: 6
      Testing is complete: no tested observation is above 3.29.
        Fixed point B may be wrong. Type f to see its test.
      [f]ixed points, [r]eport, [s]ave and finish, [q]uit?
      Fixed point  Shift east  Shift north  Score
      A                8.8 mm     -12.9 mm   3.03
      B               -5.5 mm       8.1 mm   3.34  suspect
      C               12.2 mm     -11.1 mm   3.27
      {which_point}
      Your reason, if you know one?
      Observations: 14  Rejected: 0  Unknowns: 8
      Testing is complete: no tested observation is above 3.29.
      [b]ack, [r]eport, [s]ave and finish, [q]uit?
      That isn't one of the choices.
      [b]ack, [r]eport, [s]ave and finish, [q]uit?
      Quit without saving 0 rejections and 1 freed point? [y/N]

      """
  })
}

test "a bad reading leaves the points unsuspected, and only a fixed point's exact name is taken"
    with scenarios {
  // The fixed points are sound, and the distance from D to Q is some 50 mm too long.
  network = """
    fixed A 1000.000 1000.000
    fixed B 1620.500 1085.250
    fixed C 1710.400 1560.900
    fixed D 905.800 1480.600
    point P 1215 1291
    point Q 1440 1385
    distance A P 361.747 3
    distance B P 454.305 3
    distance D P 363.117 3
    distance B Q 349.881 3
    distance C Q 322.358 3
    distance D Q 542.913 3
    distance P Q 243.907 3
    distance C P 564.030 3
    angle A D P 47-36-48.9 2
    angle B A Q 66-48-13.3 2
    angle C B Q 46-14-51.1 2
    angle D C P 37-13-53.7 2
    angle P A Q 210-42-18.2 2
    angle Q P C 169-43-16.2 2
    """

  proposal = """
    Step 1: reject line 12 (distance D Q)?
      Normalized residual -13.99, redundancy 0.761.
      The reading looks 48.1 mm too large.
    [y]es, [n]o, [f]ixed points, [r]eport, [s]ave and finish, [q]uit?
    """

  points = """
    Fixed point  Shift east  Shift north  Score
    A                1.8 mm      -0.4 mm   0.42
    B               11.1 mm       3.2 mm   3.98
    C               15.9 mm     -12.5 mm   5.19
    D              -17.7 mm       7.4 mm   7.80
    {which_point}
    """

  with_tool(() => {
    expect conversation(network, "f\n\nf\nP\nf\na\ny\n\ns\n") == """
      Observations: 14  Rejected: 0  Unknowns: 4
      {proposal}
      {points}
      Nothing was set free.
      {proposal}
      {points}
      That isn't a fixed point.
      {proposal}
      {points}
      That isn't a fixed point.
      {proposal}
      Your reason, if you know one?
      Observations: 13  Rejected: 1  Unknowns: 4
      Testing is complete: no tested observation is above 3.29.
      [f]ixed points, [b]ack, [r]eport, [s]ave and finish, [q]uit?
      Saved 1 rejection.

      """
  })
}

test "a traverse's outer points are untested, and can't be set free" with scenarios {
  network = """
    fixed A 1000.000 1000.000
    fixed B 1000.000 1210.000
    point C 1110 1430
    point D 1250 1500
    fixed E 1450.090 1430.010
    fixed F 1620.000 1240.000
    angle B A C 206-33-38.4 10
    angle C B D 216-52-12.0 10
    angle D C E 225-51-25.0 10
    angle E D F 208-53-27.3 10
    distance B C 245.973 5
    distance C D 156.527 5
    distance D E 211.897 5
    """

  proposal = """
    Step 1: reject line 12 (distance C D)?
      Normalized residual 10.38, redundancy 0.236.
      The reading looks 106.8 mm too small.
      Fixed point B may be wrong. Type f to see its test.
      Fixed point E may be wrong. Type f to see its test.
    [y]es, [n]o, [f]ixed points, [r]eport, [s]ave and finish, [q]uit?
    """

  with_tool(() => {
    expect conversation(network, "f\nA\n\nq\n") == """
      Observations: 7  Rejected: 0  Unknowns: 4
      {proposal}
      Fixed point  Shift east  Shift north  Score
      A                     -            -      -  untested
      B               50.9 mm     101.4 mm  10.85  suspect
      E             -102.9 mm      11.5 mm  10.87  suspect
      F                     -            -      -  untested
      {which_point}
      Your reason, if you know one?
      Refused. With it free, the observations don't determine point A.
      {proposal}

      """
  })
}

test "a point can't be set free without two observations to spare" with scenarios {
  network = """
    fixed A 1000.000 1000.000
    fixed B 1400.000 1000.000
    fixed C 1200.000 1400.000
    point P 1210 1150
    distance A P 258.073 3
    distance B P 242.078 3
    distance C P 250.200 3
    """

  with_tool(() => {
    expect conversation(network, "f\nC\n\ns\n") == """
      Observations: 3  Rejected: 0  Unknowns: 2
      Testing is complete: no tested observation is above 3.29.
      [f]ixed points, [r]eport, [s]ave and finish, [q]uit?
      Fixed point  Shift east  Shift north  Score
      A                     -            -      -  untested
      B                     -            -      -  untested
      C                     -            -      -  untested
      {which_point}
      Your reason, if you know one?
      Refused. With it free, there are fewer observations (3) than unknowns (4).
      Testing is complete: no tested observation is above 3.29.
      [f]ixed points, [r]eport, [s]ave and finish, [q]uit?
      Saved 0 rejections.

      """
  })
}

test "a rejected reading stays out, and a point that's no suspect can be set free too"
    with scenarios {
  // D has been moved by some 40 mm, and the angle at B is over a minute out.
  network = """
    fixed A 1000.000 1000.000
    fixed B 1620.500 1085.250
    fixed C 1710.400 1560.900
    fixed D 905.830 1480.630
    point P 1215 1291
    point Q 1440 1385
    distance A P 361.743 3
    distance B P 454.307 3
    distance D P 363.117 3
    distance B Q 349.882 3
    distance C Q 322.352 3
    distance D Q 542.865 3
    distance P Q 243.910 3
    distance C P 564.033 3
    angle A D P 47-36-52.0 2
    angle B A Q 66-49-26.9 2
    angle C B Q 46-14-51.0 2
    angle D C P 37-13-54.7 2
    angle P A Q 210-42-17.4 2
    angle Q P C 169-43-16.2 2
    """

  points = """
    Fixed point  Shift east  Shift north  Score
    A                3.7 mm       0.4 mm   0.91
    B               -1.5 mm      -0.6 mm   0.34
    C               -0.9 mm      -1.7 mm   0.58
    {which_point}
    """

  with_tool(() => {
    expect conversation(network, "y\n\nf\nD\n\nf\nD\nf\nB\nnot found\ns\n", "--critical 4") == """
      Observations: 14  Rejected: 0  Unknowns: 4
      Step 1: reject line 16 (angle B A Q)?
        Normalized residual -27.87, redundancy 0.744.
        The reading looks 64.6 sec too large.
      [y]es, [n]o, [f]ixed points, [r]eport, [s]ave and finish, [q]uit?
      Your reason, if you know one?
      Observations: 13  Rejected: 1  Unknowns: 4
      Step 2: reject line 18 (angle D C P)?
        Normalized residual 6.97, redundancy 0.771.
        The reading looks 15.9 sec too small.
        Fixed point D may be wrong. Type f to see its test.
      [y]es, [n]o, [f]ixed points, [b]ack, [r]eport, [s]ave and finish, [q]uit?
      Fixed point  Shift east  Shift north  Score
      A                6.9 mm      18.4 mm   5.94
      B                9.0 mm      -2.1 mm   3.23
      C               20.6 mm     -16.5 mm   6.73
      D              -27.8 mm     -28.2 mm  10.84  suspect
      {which_point}
      Your reason, if you know one?
      Observations: 13  Rejected: 1  Unknowns: 6
      Testing is complete: no tested observation is above 4.
      [f]ixed points, [b]ack, [r]eport, [s]ave and finish, [q]uit?
      {points}
      That isn't a fixed point.
      Testing is complete: no tested observation is above 4.
      [f]ixed points, [b]ack, [r]eport, [s]ave and finish, [q]uit?
      {points}
      Your reason, if you know one?
      Observations: 13  Rejected: 1  Unknowns: 8
      Testing is complete: no tested observation is above 4.
      [b]ack, [r]eport, [s]ave and finish, [q]uit?
      Saved 1 rejection and 2 freed points.

      """
  })
}
