# Notes

## Open questions about the spec
- Should a network whose residuals are too large be refused? For now its report is printed, with a warning and exit code 4, since the residuals are what a surveyor needs to find the blunder.
- Is it a datum defect if only the Earth's curvature holds a point, as with a bearing there and back and no distance? For now it is, at any size of network, because that hold is very faint.
- Should a network be refused if its mirror image fits about as well? For now the side of the rough positions is reported, with that side's uncertainties and no warning, which rule 6 could be read to forbid. In random, sparsely measured networks, about 1 in 75 came out wrong with exit code 0 when the rough positions were out by a tenth of the way to the nearest point, and 1 in 5,000 at a hundredth. The alternative is to warn or refuse whenever a point has a second solution, which every point that's held by just two distances has.
- Should a point whose lines nearly coincide be solved for, if the fit swings about it? For now it's refused as unsettled. Damping the fit solved under a quarter of those in a trial.
- The spec doesn't say where "reliably" ends. README.md lists the limits that were chosen.

## Rules that must always hold
1. The coordinates that I'm given have settled, and fit my measurements better than any nearby.
2. A point that I hold fixed never moves.
3. Bearings just either side of north count as close together.
4. If my network is free to slide or turn, it's refused, and I'm told why.
5. If a geodesic can't be worked out, I'm told which pair, and I get no coordinates.
6. Every measurement gets its residual, and no point is made to look more certain than it is.

## Other rules
- The semi-major axis is from 1 to 1e9 m, the flattening from 0 to 1/2, and an uncertainty from 1e-9 to 1e9.
- A longitude is from -180 to 180. A distance is above 0, and at most half the equator.
- A bearing can't be taken from a point that's given as exactly at a pole.
- A name is one word, without `#` or control characters, and its case matters.
- A file needs one ellipsoid and at least one measurement. Only one mistake is reported, and those in measurements are looked for last.
- A line ends with LF or CR LF. A CR alone counts as a space, so it doesn't end a comment.
- Measurements count as independent, even repeated ones, and fixed points as free of error.
- A measurement between two fixed points moves nothing, but gets a residual and counts in the chi-square test.
- A fixed point that nothing is measured to is listed. A free one is a datum defect.
- Fixed points at one position, to 1e-11 degrees, hold no more than one of them does. Nor do the two poles, or on a sphere any two opposite points.
- A bearing to a fixed pole holds nothing.
- A network, or a part of one, whose fixed points are all at the poles can turn about the polar axis, even with bearings. That's a datum defect.
- Datum defects are looked for first. After that, only the first pair whose geodesic fails is named.
- Exactly opposite points count as not converging, even on a sphere.
- A message names at most ten points of a group, and counts the rest.
- Scores, and the limit on a line's uncertainty, use the stated uncertainties even when the chi-square test fails.
- A point's uncertainties are rounded to the nearest 0.1 mm, but never to 0.
- Coordinates have 9 decimals, or 10 if the semi-major axis is over 1e7 m, and 11 if it's over 1e8 m.
- A rough position that's balanced exactly between two equally good fits goes to one of them, the same in every run. If the rounds stop between them, or over 1 mm short of a best fit, going down from there counts as one round. A gain that's lost in rounding isn't looked for.
- A fit that's still sliding off such a ridge after 50 rounds goes back and straight down it, and the rounds that it wasted aren't counted. So the order of the lines can't get it refused.
- A fit takes at least two rounds. On very thin geometry it can swing about its best answer, and is then refused as unsettled, however good the rough positions are.
- An outlier alone doesn't change the exit code, and no measurement is ever dropped.
