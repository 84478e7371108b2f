# Blunder Review Console

Finds the bad readings in a survey control network, one rejection at a time.

## The network file

Each line is a point or an observation, in any order, and `#` starts a comment.
[examples/bridge.net](examples/bridge.net) is a whole file.

    fixed NAME EAST NORTH                    a known point, in metres. At least two are needed
    point NAME EAST NORTH                    a new point, with approximate coordinates
    distance FROM TO METRES SIGMA_MM         a horizontal distance on the grid
    angle AT FROM TO D-M-S SIGMA_SECONDS     a clockwise angle, such as 63-26-05.8
