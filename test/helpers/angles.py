"""Works out angles, and writes them as a network file does."""
import math


def angle_at(station, backsight, foresight):
    """Takes three pairs of east and north, and returns the clockwise angle in seconds."""

    def azimuth(target):
        return math.atan2(target[0] - station[0], target[1] - station[1])

    return 3600 * math.degrees(azimuth(foresight) - azimuth(backsight))


def dms(seconds, places=1):
    """Returns an angle as D-M-S, within one turn and to this many places of a second."""
    per_second = 10**places
    parts = round(seconds * per_second) % (360 * 3600 * per_second)
    minutes, rest = divmod(parts, 60 * per_second)
    return f"{minutes // 60}-{minutes % 60}-{rest / per_second}"
