#!/usr/bin/env python3
# A panel of 256 LEDs on two nets gets its verdict in a minute on four cores, at the usual seed and
# effort.
import re

from timing import lay_out, panel

printed, _ = lay_out("a pitch of 5", panel(16, 16, 5), 4 * 60)
strips, holes = map(int, re.match(r"(\d+) strips .* of (\d+) holes", printed[1]).groups())
assert printed[2].startswith("COMPLETE") and strips <= 63 and holes <= 81, printed[1:3]

lay_out("a pitch of 4", panel(16, 16, 4), 4 * 60)
