#!/usr/bin/env python3
# The effort limits the time, whatever the circuit is like. Circuits of several kinds are drawn,
# with hundreds of pins in a few nets. None may take half as long again, on this machine, as a large
# one with small nets that uses all the work it's allowed. An argument is the seed for another draw.
import random
import sys

from timing import lay_out, panel

rng = random.Random(sys.argv[1] if len(sys.argv) > 1 else "1")


def wired(parts, pins, net_count):
    """Shares the pins out evenly among the nets, at random."""
    rng.shuffle(pins)
    return parts + [f"net N{index % net_count} {pin}" for index, pin in enumerate(pins)]


def chips(count, net_count):
    parts = [f"part U{chip} dip pins=16" for chip in range(count)]
    return wired(parts, [f"U{chip}.{pin + 1}" for chip in range(count) for pin in range(16)], net_count)


def loose_row(count, pitch, net_count):
    names = [f"D{index}" for index in range(count)]
    parts = [f"part {name} led" for name in names] + [f"row right {pitch} {' '.join(names)}"]
    return wired(parts, [f"{name}.{pin}" for name in names for pin in "AK"], net_count)


def block(side, net_count):
    """Most of its pins are shut in."""
    rows = [[f"{row}_{column}" for column in range(side)] for row in range(side)]
    part = "part K header pins=" + ";".join(",".join(row) for row in rows)
    return wired([part], [f"K.{pin}" for row in rows for pin in row], net_count)


_, usual = lay_out("40 chips on 200 nets", chips(40, 200), 600, "--effort", "1")
between = rng.randint
for kind, *sizes in [
    (panel, between(40, 50), between(30, 38), 5),
    (panel, between(16, 50), between(16, 38), between(3, 4)),
    (loose_row, between(150, 300), between(3, 6), between(2, 4)),
    (block, between(20, 40), between(1, 4)),
    (chips, between(20, 40), between(1, 4)),
]:
    lay_out(f"{kind.__name__} {sizes}", kind(*sizes), round(1.5 * usual), "--effort", "1")
