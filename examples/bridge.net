# A bridge site, with two bad readings: the distance B D and the angle E D A.

#     name  east      north
fixed A     1000.000  1000.000
fixed B     1620.500  1085.250
point C     1710      1561
point D     1290      1745
point E     906       1481
point M     1850      1702

#        from to  metres  sigma (mm)
distance A C  905.132  3
distance A D  799.635  3
distance A E  489.803  3
distance B C  484.050  3
distance B D  737.931  3
distance B E  816.803  3
distance C D  458.790  3
distance C E  808.622  3
distance D E  466.623  3

#     at from to  clockwise  sigma (seconds)
angle A E D   32-22-20.1  2
angle A D B   60-53-43.1  2
angle B A E   36-46-32.6  2
angle B E C   71-45-09.9  2
angle C B A   41-00-15.0  2
angle C A D   61-57-59.1  2
angle D C B   39-44-10.9  2
angle D B E   82-04-02.1  2
angle E D A  113-25-33.6  2

# M is a side shot, which nothing checks.
distance C M  199.032  3
angle C D M  110-59-14.5  2
