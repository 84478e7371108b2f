fixed P0_0 -29.251 27.795
point P0_1 21 280
point P0_2 -0 596
point P0_3 12 923
point P0_4 -32 1162
point P1_0 327 -5
point P1_1 321 260
point P1_2 296 618
point P1_3 278 936
point P1_4 332 1162
point P2_0 562 3
point P2_1 635 290
point P2_2 577 594
point P2_3 562 878
point P2_4 595 1200
point P3_0 879 -22
point P3_1 878 297
point P3_2 883 562
point P3_3 927 905
point P3_4 911 1175
point P4_0 1239 29
point P4_1 1170 287
point P4_2 1218 617
point P4_3 1235 894
fixed P4_4 1226.403 1213.624
distance P0_0 P1_0 357.653 2
distance P0_0 P0_1 257.583 2
distance P0_0 P1_1 420.313 2
distance P0_1 P1_1 300.560 2
distance P0_1 P0_2 316.280 2
distance P0_1 P1_2 434.912 2
distance P0_2 P1_2 296.797 2
distance P0_2 P0_3 327.378 2
distance P0_2 P1_3 439.348 2
distance P0_3 P1_3 266.466 2
distance P0_3 P0_4 243.297 2
distance P0_3 P1_4 399.602 2
distance P0_4 P1_4 364.604 2
distance P1_0 P2_0 235.333 2
distance P1_0 P1_1 265.611 2
distance P1_0 P2_1 427.287 2
distance P1_1 P2_1 315.607 2
distance P1_1 P1_2 358.452 2
distance P1_1 P2_2 420.715 2
distance P1_2 P2_2 282.713 2
distance P1_2 P1_3 318.371 2
distance P1_2 P2_3 372.466 2
distance P1_3 P2_3 289.864 2
distance P1_3 P1_4 233.122 2
distance P1_3 P2_4 412.358 2
distance P1_4 P2_4 265.538 2
distance P2_0 P3_0 317.583 2
distance P2_0 P2_1 296.340 2
distance P2_0 P3_1 430.848 2
distance P2_1 P3_1 242.451 2
distance P2_1 P2_2 308.733 2
distance P2_1 P3_2 367.545 2
distance P2_2 P3_2 307.531 2
distance P2_2 P2_3 284.361 2
distance P2_2 P3_3 467.797 2
distance P2_3 P3_3 365.665 2
distance P2_3 P2_4 323.585 2
distance P2_3 P3_4 458.403 2
distance P2_4 P3_4 317.323 2
distance P3_0 P4_0 364.252 2
distance P3_0 P3_1 318.301 2
distance P3_0 P4_1 423.851 2
distance P3_1 P4_1 292.346 2
distance P3_1 P3_2 265.008 2
distance P3_1 P4_2 467.152 2
distance P3_2 P4_2 339.053 2
distance P3_2 P3_3 345.588 2
distance P3_2 P4_3 483.705 2
distance P3_3 P4_3 308.095 2
distance P3_3 P3_4 270.807 2
distance P3_3 P4_4 430.337 2
distance P3_4 P4_4 317.395 2
distance P4_0 P4_1 267.082 2
distance P4_1 P4_2 333.755 2
distance P4_2 P4_3 277.405 2
distance P4_3 P4_4 319.968 2
distance P1_1 P0_4 968.877 5
distance P1_1 P4_0 947.120 5
distance P1_1 P4_2 965.159 5
distance P1_1 P2_4 978.649 5
distance P1_1 P4_3 1112.077 5
