Observations: 20  Rejected: 0  Unknowns: 8
Degrees of freedom: 12  Sum of redundancy numbers: 12.000
Standard deviation of unit weight: 4.15
Critical value: 3.29  Redundancy floor: 0.01

Line  Observation      Measured   Residual  Normalized  Redundancy
  12  distance A C      905.132   -2.3 mm        -0.98       0.632
  13  distance A D      799.635    0.0 mm         0.00       0.557
  14  distance A E      489.803    4.7 mm         2.36       0.444
  15  distance B C      484.050    5.9 mm         2.96       0.436
  16  distance B D      737.931  -26.1 mm       -11.87       0.535  WORST
  17  distance B E      816.803   17.0 mm         7.06       0.640  high
  18  distance C D      458.790    6.0 mm         3.07       0.418
  19  distance C E      808.622    4.3 mm         1.91       0.574
  20  distance D E      466.623    3.3 mm         1.59       0.478
  23  angle A E D    32-22-20.1    3.5 sec        1.86       0.865
  24  angle A D B    60-53-43.1    4.4 sec        2.36       0.858
  25  angle B A E    36-46-32.6   -2.2 sec       -1.16       0.879
  26  angle B E C    71-45-09.9   -6.3 sec       -3.58       0.773  high
  27  angle C B A    41-00-15.0    1.1 sec        0.58       0.906
  28  angle C A D    61-57-59.1    2.0 sec        1.15       0.781
  29  angle D C B    39-44-10.9   -2.3 sec       -1.31       0.792
  30  angle D B E    82-04-02.1   -2.3 sec       -1.32       0.768
  31  angle E D A   113-25-33.6   15.8 sec        9.68       0.664  high
  34  distance C M      199.032    0.0 mm            -       0.000  untested
  35  angle C D M   110-59-14.5    0.0 sec           -       0.000  untested

Point       East      North
A      1000.0000  1000.0000  fixed
B      1620.5000  1085.2500  fixed
C      1710.4002  1560.8843
D      1290.2166  1745.1110
E       905.7636  1480.6569
M      1850.3046  1702.4488
