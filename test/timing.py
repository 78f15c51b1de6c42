# Helpers for the scripts that time the built program. They count the processor's time over all
# cores, which changes little when other scripts run beside them.
import os
import resource
import subprocess


def strip(row):
    return (strip(row // 26 - 1) if row >= 26 else "") + chr(65 + row % 26)


def panel(rows, columns, pitch):
    """LEDs in parallel on a header, with a fixed row of them on every fourth strip."""
    lines = ["part J header pins=V,G", "net V J.V", "net G J.G"]
    for row in range(rows):
        leds = [f"D{row * columns + column}" for column in range(columns)]
        for led in leds:
            lines += [f"part {led} led", f"net V {led}.A", f"net G {led}.K"]
        lines.append(f"row right {pitch} {' '.join(leds)}")
        lines.append(f"fix {leds[0]} A={strip(4 * row + 1)}4 K={strip(4 * row + 1)}5")
    return lines


def lay_out(name, lines, max_seconds, *options):
    """Returns the lines that were printed and the seconds taken. Fails if there's no verdict in time."""
    with open("circuit.txt", "w") as file:
        file.write("\n".join(lines))
    before = resource.getrusage(resource.RUSAGE_CHILDREN).ru_utime
    run = subprocess.run(
        [os.environ["PROGRAM"], "circuit.txt", "--out", "board", *options],
        stdout=subprocess.PIPE,
        text=True,
        preexec_fn=lambda: resource.setrlimit(resource.RLIMIT_CPU, (max_seconds, max_seconds)),
    )
    seconds = resource.getrusage(resource.RUSAGE_CHILDREN).ru_utime - before
    print(f"{name}: {seconds:.0f} s of {max_seconds}", flush=True)
    assert run.returncode in (0, 1), f"{name} had no verdict after {seconds:.0f} s"
    return run.stdout.splitlines(), seconds
