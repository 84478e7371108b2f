"""A square grid of 10,000 points, and timed runs, for the scripts that test how long a step takes."""
import itertools
import math
import resource
import signal

from helpers.tool import run_tool, write_network

SIDE = 100
STATIONS = [(i, j) for i in range(SIDE) for j in range(SIDE)]


def name(station):
    return "P%d_%d" % station


def plain_grid(side=SIDE):
    lines = []
    for i, j in itertools.product(range(side), repeat=2):
        is_corner = i in (0, side - 1) and j in (0, side - 1)
        lines.append(f"{'fixed' if is_corner else 'point'} P{i}_{j} {300 * i} {300 * j}")
        for a, b, metres in (i + 1, j, 300), (i, j + 1, 300), (i + 1, j + 1, 424.2641):
            if max(a, b) < side:
                lines.append(f"distance P{i}_{j} P{a}_{b} {metres} 2")
        if max(i, j) < side - 1:
            lines.append(f"angle P{i}_{j} P{i}_{j + 1} P{i + 1}_{j} 90-00-00 2")
    return lines


def processor_seconds():
    """The scripts run side by side, so the clock would also count the others' work."""
    usage = resource.getrusage(resource.RUSAGE_CHILDREN)
    return usage.ru_utime + usage.ru_stime


def timed_run(lines, seconds=300):
    """Quits at this network's first question, and fails if getting there takes too long."""
    write_network("grid.net", lines)

    def set_limits():
        resource.setrlimit(resource.RLIMIT_CORE, (0, 0))
        resource.setrlimit(resource.RLIMIT_CPU, (math.ceil(seconds), math.ceil(seconds)))

    before = processor_seconds()
    run = run_tool(["grid.net", "list.csv"], "q\n", preexec_fn=set_limits)
    run.seconds = processor_seconds() - before
    assert run.returncode != -signal.SIGKILL and run.seconds < seconds, f"it took over {seconds:.1f} s"
    return run


def longest_wait(side=SIDE):
    """Returns ten times as long as the plain grid takes."""
    run = timed_run(plain_grid(side))
    assert run.returncode == 0, run.stderr
    return 10 * run.seconds
