#!/usr/bin/env python3
"""Adjusts long traverses with the built program, $PROGRAM, each with one bearing a minute out.

Every leg has a distance, and bearings there and back, so the network needs every distance. There
are 100 traverses of 200 legs from fixed points, or as many traverses as the first argument says.
"""
import math
import os
import subprocess
import sys

RADIUS, LEGS = 6371000.0, 200


def sight(start, end):
    """Returns the distance in meters and the bearing in degrees, on a sphere."""
    lat1, lon1, lat2, lon2 = map(math.radians, start + end)
    east = math.cos(lat2) * math.sin(lon2 - lon1)
    north = math.cos(lat1) * math.sin(lat2) - math.sin(lat1) * math.cos(lat2) * math.cos(lon2 - lon1)
    return RADIUS * math.asin(math.hypot(east, north)), math.degrees(math.atan2(east, north)) % 360


count = int(sys.argv[1]) if len(sys.argv) > 1 else 100
lines = [f"ellipsoid {RADIUS} 0"]
for traverse in range(count):
    places = [(50 + 0.01 * traverse + 0.002 * (leg % 2), 0.005 * leg) for leg in range(LEGS + 1)]
    for leg, place in enumerate(places):
        name, last = f"{traverse}_{leg}", f"{traverse}_{leg - 1}"
        lines.append(f"point {name} {place[0]} {place[1]} {'' if leg else 'fixed'}")
        if leg:
            distance, bearing = sight(places[leg - 1], place)
            slip = 1 / 60 if leg == 70 else 0
            lines.append(f"distance {last} {name} {distance} 0.003")
            lines.append(f"bearing {last} {name} {bearing + slip} 3")
            lines.append(f"bearing {name} {last} {sight(place, places[leg - 1])[1]} 3")

run = subprocess.run([os.environ["PROGRAM"]], input="\n".join(lines), capture_output=True, text=True)
assert run.returncode == 0, run.stderr
assert f" {2 * count}, and the worst is the bearing from 0_69 to 0_70 " in run.stdout, run.stdout[:600]

rows = [row.split() for row in run.stdout.split("\n\n")[-1].splitlines()[2:]]
assert len(rows) == 3 * LEGS * count
for row in rows:
    assert (row[-1] == "unchecked") == (row[1] == "distance"), row
