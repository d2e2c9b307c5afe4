#!/usr/bin/env python3
"""Adjusts a large noisy network with the built program, $PROGRAM, and compares it with the truth.

The measurements come from Vincenty's published series, which the program doesn't use. The network is
a grid across the date line, with one station that also sights every other point. The grid's side
is 100 points, or the first argument. It's surveyed twice: with bearings, and with a set of directions
at each station in their place.
"""
import math
import os
import random
import subprocess
import sys

AXIS, FLATTENING = 6378137.0, 1 / 298.257223563


def vincenty(start, end):
    """Returns the distance in meters and the bearing in degrees."""
    f, minor = FLATTENING, AXIS * (1 - FLATTENING)
    u1, u2 = (math.atan((1 - f) * math.tan(math.radians(point[0]))) for point in (start, end))
    span = turn = math.radians((end[1] - start[1] + 180) % 360 - 180)
    for _ in range(7):
        east = math.cos(u2) * math.sin(turn)
        north = math.cos(u1) * math.sin(u2) - math.sin(u1) * math.cos(u2) * math.cos(turn)
        sin = math.hypot(east, north)
        cos = math.sin(u1) * math.sin(u2) + math.cos(u1) * math.cos(u2) * math.cos(turn)
        arc = math.atan2(sin, cos)
        sin_alpha = math.cos(u1) * east / sin
        cos2_alpha = 1 - sin_alpha**2
        middle = cos - 2 * math.sin(u1) * math.sin(u2) / cos2_alpha
        c = f / 16 * cos2_alpha * (4 + f * (4 - 3 * cos2_alpha))
        inner = arc + c * sin * (middle + c * cos * (2 * middle**2 - 1))
        turn = span + (1 - c) * f * sin_alpha * inner
    k = cos2_alpha * (AXIS**2 - minor**2) / minor**2
    a = 1 + k / 16384 * (4096 + k * (-768 + k * (320 - 175 * k)))
    b = k / 1024 * (256 + k * (-128 + k * (74 - 47 * k)))
    last = b / 6 * middle * (4 * sin**2 - 3) * (4 * middle**2 - 3)
    shortfall = b * sin * (middle + b / 4 * (cos * (2 * middle**2 - 1) - last))
    return minor * a * (arc - shortfall), math.degrees(math.atan2(east, north))


def wrapped(longitude):
    return (longitude + 180) % 360 - 180


def survey(side, kind):
    """Returns the network's lines, and each point's true position and zero."""
    rng = random.Random(1)
    truth = {
        f"{row}_{column}": (50 + row * 0.02, wrapped(179.5 + column * 0.03))
        for row in range(side)
        for column in range(side)
    }
    fixed = {"0_0", f"{side - 1}_{side - 1}"}
    lines = [f"ellipsoid {AXIS} {FLATTENING}"]
    for name, (latitude, longitude) in truth.items():
        if name in fixed:
            lines.append(f"point {name} {latitude} {longitude} fixed")
        else:
            rough = latitude + rng.gauss(0, 3e-4), wrapped(longitude + rng.gauss(0, 3e-4))
            lines.append(f"point {name} {rough[0]} {rough[1]}")

    zero_rng = random.Random(2)
    zeros = {name: zero_rng.uniform(0, 360) if kind == "direction" else 0 for name in truth}

    def measure(start, end, meters, seconds):
        distance, bearing = vincenty(truth[start], truth[end])
        bearing = (bearing - zeros[start] + rng.gauss(0, seconds) / 3600) % 360
        lines.append(f"distance {start} {end} {distance + rng.gauss(0, meters)} {meters}")
        lines.append(f"{kind} {start} {end} {bearing} {seconds}")

    for row in range(side):
        for column in range(side):
            name = f"{row}_{column}"
            for other in f"{row + 1}_{column}", f"{row}_{column + 1}", f"{row + 1}_{column + 1}":
                if other in truth:
                    measure(name, other, 0.005, 1)
            if name != "1_1":
                measure("1_1", name, 0.1, 5)
    return lines, truth, zeros


def check(kind):
    lines, truth, zeros = survey(int(sys.argv[1]) if len(sys.argv) > 1 else 100, kind)
    with open(f"{kind}.txt", "w") as file:
        file.write("\n".join(lines))
    run = subprocess.run([os.environ["PROGRAM"], f"{kind}.txt"], capture_output=True, text=True)
    assert run.returncode == 0, run.stderr

    summary, coordinates, *sets, residuals = (part.splitlines() for part in run.stdout.split("\n\n"))
    unit_error = float(next(line for line in summary if "unit error" in line).split()[-1])
    assert abs(unit_error - 1) <= 0.01, unit_error
    assert len(coordinates) - 2 == len(truth)
    assert len(residuals) - 2 == len(lines) - 1 - len(truth)

    for row in coordinates[2:]:
        name, latitude, longitude, *uncertainty = row.split()
        north = (float(latitude) - truth[name][0]) * 111_250
        east = wrapped(float(longitude) - truth[name][1]) * 111_500
        east *= math.cos(math.radians(float(latitude)))
        allowed = 1e-6 if uncertainty == ["fixed"] else 5 * float(uncertainty[2])
        assert math.hypot(north, east) <= allowed, row

    assert len(sets) == (kind == "direction")
    for table in sets:
        assert len(table) - 2 == len(truth) - 1  # The last corner sights nothing.
        for row in table[2:]:
            name, _, zero, deviation = row.split()
            degrees = sum(float(part) / 60**place for place, part in enumerate(zero.split(":")))
            assert abs(wrapped(degrees - zeros[name])) * 3600 <= 5 * float(deviation[:-1]), row


check("bearing")
check("direction")
