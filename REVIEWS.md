# Reviews

## 2027-01-07, at b15825a
A second review of the same code, which looked where the one below didn't. That one's bug and questions still stand. None of these three bugs gives wrong coordinates. All are on WGS84.

### Bugs
**1. A sound network is refused as too weak if a rough position is exactly in line with its targets.**

    ellipsoid 6378137 1/298.257223563
    point A 52 1 fixed
    point B 52.002 1 fixed
    point P 52.001 1
    distance A P 115 0.003
    distance B P 115 0.003

Rough positions that are rounded to a few decimals can easily share a longitude.

- Right: P is at 52.000999999, and 1.000423165 or 0.999576835, with the other as its second place. NOTES.md says that "a rough position that's balanced exactly between two equally good fits goes to one of them". The lines cross at 29 degrees, and with a rough longitude of 1.0000001 the program places P to 0.0084 m.
- Seen: exit code 1, and "the measurements are too weak to place P". It's the same with `bearing A P 14 3` and `bearing B P 166 3` in place of the distances, though those have just one answer.

**2. A bearing that's held by a tiny uncertainty can make a sound network fail the chi-square test.**

    ellipsoid 6378137 1/298.257223563
    point A 52 1 fixed
    point B 52.00013 1.00021
    point C 51.99995 1.00028
    distance A B 20 0.0001
    distance B A 20.0001 0.0001
    distance A C 20 0.0001
    distance B C 20 0.0001
    bearing A B 45 0.000001

A tiny uncertainty is the only way to hold a bearing, and this one is 1,000 times the least that's allowed.

- Right: the test passes, with chi-square 0.50 and exit code 0. Only the two distances between A and B check each other, and each is half its uncertainty from their mean. The only bearing can be met exactly, so its uncertainty can't matter. With 0.001 in its place, that's what the program gives. A refusal would do too, since README.md promises one where "rounding would spoil the answer".
- Seen: "FAILED: chi-square 18.61", exit code 4, and uncertainties 4.31 times too large. The warning blames line 6, though no score is over 0.71.

It takes a small, precise site. Of 60 sound 20 m quadrilaterals with these uncertainties, 29 failed. With distances good to 0.3 mm and sides of 100 m, 2 did. None did with a bearing held to 0.0001".

**3. The order of the lines can get a network refused.**

    ellipsoid 6378137 1/298.257223563
    point A 52 1 fixed
    point B 52 1.0017466852 fixed
    point P 52 1.00104
    bearing P B 90.45 1650
    bearing A P 89.31 1650
    distance A P 71.6451 0.002
    distance P B 48.3113 0.002

- Right: the same outcome in any order. README.md says that "lines come in any order", and NOTES.md, of a fit that starts on a ridge, that "the order of the lines can't get it refused".
- Seen: exit code 1, and "the positions didn't settle in 50 rounds". With the two bearings swapped, it's adjusted and passes, with exit code 0. Of the 24 orders of the measurements, 6 are refused.

This is rare. It showed in 3 of 12,000 nearly straight traverses, each of which took close to 50 rounds.

### For the owner to decide
Each of these is as README.md or NOTES.md has it, but could hurt a user.

- **A gross blunder often gets a refusal that doesn't name its line.** Add 180 degrees to any one direction in examples/traverse.txt, as with a face-right reading that wasn't reduced. Or make any one distance in either sample ten times too long. Each is refused as unsettled, with no residuals to find the mistake by. Of 4,284 simulated jobs with one reversed direction, 2,236 were refused. Of those, 851 were called "too weak", and 40 were told that their points are nearly opposite on the globe.
- **In a large network, a plain blunder exits with 0 and no warning.** In a grid of 10,000 points, a 3 mm distance that was 0.1 m out scored 28.74, and the test passed. The summary does name it, but as the worst of 109 outliers, and a script that goes by the exit code won't know.
- **Measurements that are pasted twice look like a check.** Take `point A 52 1 fixed`, `point P 52.009 1`, `distance A P 1000 0.002` and `bearing A P 0 2`. With the last two lines repeated, `unchecked` goes, the test "passed", and `major` falls from 0.0097 to 0.0069.

### What was tried, with nothing else found
- 8,000 nearly opposite pairs, on six flattenings up to 1/2, against an independent search for the shortest path. Every length and bearing that was given agreed. On the Earth, every refusal was within 79 km of the opposite point.
- 9,000 simulated jobs with traverses, side shots, free and eccentric stations, repeated sets and held bearings. Their scores, `unchecked` marks and zeros' deviations were compared with a dense model's, and their coordinates and zeros with the truth.
- 6,000 such jobs, run again from their own answers, with the lines shuffled, the distances reversed and the sets turned. Also from poor rough positions, and with four kinds of blunder.
- Second places of 5,000 points, against fits from 16 starts, with lines from 1 m to thousands of kilometers. None was missed. In 20,000 chains of distances, only very thin triangles flipped from the side that their rough positions chose.
- Open traverses of up to 2,000 legs, and backsights as short as 2 m.
- 26 large jobs of up to 266,000 measurements, with several sets at a station, angles as sets of two, shared targets, and gross blunders. Run four at a time, the slowest took 50 seconds, to refuse a grid with a blunder.
- Names in Persian, Hindi and Thai, a file that isn't UTF-8, a folder, a closed standard output, and misspelled and repeated options.

## 2027-01-07, at c826dd1

### Bugs
**1. A blunder in a precise measurement is blamed on a sound one, and the blunder is marked `unchecked`.**

    ellipsoid 6378137 1/298.257223563
    point A 52 1 fixed
    point B 52.04 1.09 fixed
    point C 52.08 0.99 fixed
    point P 52.04 1.01
    bearing A P 8:45:51 5
    bearing B P 270:01:54 5
    bearing C P 162:51:46 5
    distance A P 4513.339 0.002

The bearings are right. The distance is 4503.339, with one digit mistyped.

- Right: line 9 is named as the worst fit, and is an outlier. Its residual is about 81.6 of its own standard deviations, the most of the four. Without it chi-square is 0.00, and without line 7 it's still 851. README.md says that a measurement is `unchecked` "if the others couldn't reveal a mistake in it", and here they do. With 0.005 in place of 0.002, the program names line 9, with a score of 81.58.
- Seen: the test fails, with exit code 4, as it should. But the summary and the warning both name "the bearing from B to P (line 7)" as the worst. All three sound bearings are marked `outlier`, and the distance has no score and is marked `unchecked`. So the surveyor is sent to remeasure the wrong line.

A rarer form: a loop of 3,000 legs round a circle of radius 5 km, each with a distance (0.01 m) and a bearing (100"), and one distance 5 m out. Its first measurement is the distance of a side shot from the fixed point. The test fails, and every line is `unchecked`. The warning names the side shot as the worst fit, though its residual is 0.0000 m and it has no part in the loop.

### For the owner to decide
Each of these is as a ticket, README.md or NOTES.md has it, but could hurt a user. All are on WGS84.

- **Multiplying by the unit error can leave a long, thin ellipse too narrow.** Take `point A 52 1 fixed`, `point P 52.009 1`, `distance A P 1000 0.002`, `bearing A P 0:20:00 700` and `bearing A P 359:40:00 700`. With `--a-posteriori` the factor is 2.42, and P's `north` and `minor` are 0.0130. Stating uncertainties 2.42 times as large (0.00485 and 1697) gives 0.0297, with the same `major`. The ticket asks for plain multiplying, but rule 6 in NOTES.md says that no point looks more certain than it is.
- **`--a-posteriori` never multiplies by less than 1,** though the ticket says to multiply by the unit error. A job whose unit error is 0.28 gets "1.00 times those stated, as asked". This is the open question in NOTES.md.
- **One side shot hides the warning of a second place.** Take `point A 52 1 fixed`, `point B 52 1.01 fixed`, `point P 51.9999 1.005`, and distances of `345.008 0.003` from A and from B to P. There's a warning that P could be 67 m away. Add `point Q 52 1.0055`, `distance P Q 36.1 0.003` and `bearing P Q 72 5`, which settle nothing, and the warning goes. Both points are given to 0.022 m, and could be 67 m out. README.md says that points that flip together aren't looked for, but this is an everyday layout.
- **Bearings alone get no second places, and near a pole those can be close.** At latitude 89.9, a point with two bearings had an equally good fit 600 m away, with no warning.
- **A point that's nearly in line with its targets can be much further out than its ellipse suggests.** One of 13,000 such fits passed the test with no warning, and was 23 m out with a `major` of 2.8 m. Others are refused as unsettled, as NOTES.md says.
- **A CR alone after a comment silently drops the next line.** In examples/quadrilateral.txt, ending line 16 with `# again` and a CR loses the last bearing, and the exit code is 0.

### What was tried, with nothing else found
- 21,000 random small networks against an independent model, for coordinates, uncertainties, refusals and second places. They included thin layouts, the danger circle, the date line and high latitudes.
- 140,000 degenerate networks, with poles, opposite and coincident points, flattenings up to 1/2, and uncertainties from 1e-9 to 1e9. None crashed, printed NaN or took over 3 seconds.
- 25 large jobs of up to 40,000 points or 120,000 measurements: monitoring, detail surveys, resections, long traverses and grids, some with blunders. None took over 10 seconds.
- Odd names, numbers and line endings, the sample cut at every byte, the sample twice, a link, the report piped back in, a full disk, and the option in each position.
