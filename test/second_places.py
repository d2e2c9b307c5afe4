#!/usr/bin/env python3
"""Finds second places in large networks with the built program, $PROGRAM.

The stations are on the equator, so each second place is its point's mirror image. Trying every two
of a point's measurements would take hours, where this takes seconds.
"""
import math
import os
import random
import subprocess

RADIUS = 6371000.0
RNG = random.Random(1)


def distance(station, latitude):
    """Returns the meters from a longitude on the equator to a latitude on the prime meridian."""
    north, east = math.radians(latitude), math.radians(station)
    half = math.sin(north / 2) ** 2 + math.cos(north) * math.sin(east / 2) ** 2
    return 2 * RADIUS * math.asin(math.sqrt(half))


def check(stations, latitudes, repeats=1):
    lines = [f"ellipsoid {RADIUS} 0"]
    lines += [f"point S{number} 0 {station} fixed" for number, station in enumerate(stations)]
    for point, latitude in enumerate(latitudes):
        lines.append(f"point P{point} {latitude} 0")
        for number, station in list(enumerate(stations)) * repeats:
            meters = distance(station, latitude) + RNG.gauss(0, 0.004)
            lines.append(f"distance S{number} P{point} {meters} 0.005")

    run = subprocess.run(
        [os.environ["PROGRAM"]], input="\n".join(lines), capture_output=True, text=True, timeout=60
    )
    assert run.returncode == 0 and "second place for P0" in run.stderr, run.stderr

    _, coordinates, seconds, _ = (part.splitlines()[2:] for part in run.stdout.split("\n\n"))
    assert len(seconds) == len(latitudes)
    for first, second in zip(coordinates[len(stations) :], seconds):
        name, latitude, longitude = first.split()[:3]
        other_name, other_latitude, other_longitude, away, added = second.split()
        assert other_name == name and added == "0.00", second
        assert abs(float(other_latitude) + float(latitude)) < 1.5e-9, second
        assert abs(float(other_longitude) - float(longitude)) < 1.5e-9, second
        assert abs(float(away) - 2 * RADIUS * math.radians(float(latitude))) < 0.001, second


def check_one_set(count):
    """One set sights every point, up the prime meridian, and each distance crosses that twice."""
    lines = [f"ellipsoid {RADIUS} 0", "point A -0.02 0 fixed", "point B 0.02 0 fixed"]
    lines += ["point S 0 0.005 fixed", "direction A B 40 2"]
    latitudes = [RNG.uniform(0.001, 0.01) for _ in range(count)]
    for point, latitude in enumerate(latitudes):
        lines += [f"point P{point} {latitude} 0.00001", f"direction A P{point} 40 2"]
        lines.append(f"distance S P{point} {distance(0.005, latitude)} 0.005")

    run = subprocess.run(
        [os.environ["PROGRAM"]], input="\n".join(lines), capture_output=True, text=True, timeout=60
    )
    assert run.returncode == 0, run.stderr

    seconds = run.stdout.split("\n\n")[2].splitlines()[2:]
    assert len(seconds) == count
    for latitude, second in zip(latitudes, seconds):
        assert abs(float(second.split()[1]) + latitude) < 1e-9 and second.endswith(" 0.00"), second


many_stations = [RNG.choice([-1, 1]) * RNG.uniform(0.002, 0.03) for _ in range(20_000)]
check(many_stations, [0.003])
check(many_stations, [0.00001])  # This point is so near the line that many circles don't meet.
check([-0.005, 0.005], [0.003], repeats=10_000)
check([-0.005, 0.005], [RNG.uniform(0.001, 0.01) for _ in range(20_000)])
check_one_set(20_000)
