# Reviews

## 2027-01-07, at c826dd1

### Bugs
**1. A blunder in a precise measurement is blamed on a sound one, and the blunder is marked `unchecked`.**

    ellipsoid 6378137 1/298.257223563
    point A 52 1 fixed
    point B 52.04 1.09 fixed
    point C 52.08 0.99 fixed
    point P 52.04 1.01
    bearing A P 8:45:51 5
    bearing B P 270:01:54 5
    bearing C P 162:51:46 5
    distance A P 4513.339 0.002

The bearings are right. The distance is 4503.339, with one digit mistyped.

- Right: line 9 is named as the worst fit, and is an outlier. Its residual is about 81.6 of its own standard deviations, the most of the four. Without it chi-square is 0.00, and without line 7 it's still 851. README.md says that a measurement is `unchecked` "if the others couldn't reveal a mistake in it", and here they do. With 0.005 in place of 0.002, the program names line 9, with a score of 81.58.
- Seen: the test fails, with exit code 4, as it should. But the summary and the warning both name "the bearing from B to P (line 7)" as the worst. All three sound bearings are marked `outlier`, and the distance has no score and is marked `unchecked`. So the surveyor is sent to remeasure the wrong line.

A rarer form: a loop of 3,000 legs round a circle of radius 5 km, each with a distance (0.01 m) and a bearing (100"), and one distance 5 m out. Its first measurement is the distance of a side shot from the fixed point. The test fails, and every line is `unchecked`. The warning names the side shot as the worst fit, though its residual is 0.0000 m and it has no part in the loop.

### For the owner to decide
Each of these is as a ticket, README.md or NOTES.md has it, but could hurt a user. All are on WGS84.

- **Multiplying by the unit error can leave a long, thin ellipse too narrow.** Take `point A 52 1 fixed`, `point P 52.009 1`, `distance A P 1000 0.002`, `bearing A P 0:20:00 700` and `bearing A P 359:40:00 700`. With `--a-posteriori` the factor is 2.42, and P's `north` and `minor` are 0.0130. Stating uncertainties 2.42 times as large (0.00485 and 1697) gives 0.0297, with the same `major`. The ticket asks for plain multiplying, but rule 6 in NOTES.md says that no point looks more certain than it is.
- **`--a-posteriori` never multiplies by less than 1,** though the ticket says to multiply by the unit error. A job whose unit error is 0.28 gets "1.00 times those stated, as asked". This is the open question in NOTES.md.
- **One side shot hides the warning of a second place.** Take `point A 52 1 fixed`, `point B 52 1.01 fixed`, `point P 51.9999 1.005`, and distances of `345.008 0.003` from A and from B to P. There's a warning that P could be 67 m away. Add `point Q 52 1.0055`, `distance P Q 36.1 0.003` and `bearing P Q 72 5`, which settle nothing, and the warning goes. Both points are given to 0.022 m, and could be 67 m out. README.md says that points that flip together aren't looked for, but this is an everyday layout.
- **Bearings alone get no second places, and near a pole those can be close.** At latitude 89.9, a point with two bearings had an equally good fit 600 m away, with no warning.
- **A point that's nearly in line with its targets can be much further out than its ellipse suggests.** One of 13,000 such fits passed the test with no warning, and was 23 m out with a `major` of 2.8 m. Others are refused as unsettled, as NOTES.md says.
- **A CR alone after a comment silently drops the next line.** In examples/quadrilateral.txt, ending line 16 with `# again` and a CR loses the last bearing, and the exit code is 0.

### What was tried, with nothing else found
- 21,000 random small networks against an independent model, for coordinates, uncertainties, refusals and second places. They included thin layouts, the danger circle, the date line and high latitudes.
- 140,000 degenerate networks, with poles, opposite and coincident points, flattenings up to 1/2, and uncertainties from 1e-9 to 1e9. None crashed, printed NaN or took over 3 seconds.
- 25 large jobs of up to 40,000 points or 120,000 measurements: monitoring, detail surveys, resections, long traverses and grids, some with blunders. None took over 10 seconds.
- Odd names, numbers and line endings, the sample cut at every byte, the sample twice, a link, the report piped back in, a full disk, and the option in each position.
