# Notes

## Rules that must always hold
1. The coordinates that I'm given have settled, and fit my measurements better than any nearby, wherever the fit started.
2. A point that I hold fixed never moves.
3. Bearings just either side of north count as close together.
4. If my network is free to slide, turn or change scale, it's refused, and I'm told why. If directions hold it, it isn't called a datum defect.
5. If a geodesic can't be worked out, I'm told which pair, and I get no coordinates.
6. Every measurement gets its residual, and no point or zero is made to look more certain than it is.
7. If one point alone has a second place, I'm told where, and any place that I'm told of really fits as stated. That doesn't cover the far side of the globe.
8. Turning all of a set's readings by the same angle turns its zero, and changes no coordinate, uncertainty or residual.
9. `--a-posteriori` changes no coordinate, zero, residual, score, second place, warning, refusal or exit code.
10. Every point's and zero's uncertainties are those that my measurements would give if theirs were larger by the summary's factor, taken in full and not to two decimals.
11. Every measurement of the network that was read has an uncertainty from 1e-9 to 1e9.
12. A faintly checked measurement that my network can't do without is never scored or blamed. Of all the others that are checked, the one that's named as the worst has the highest score, and no outlier is marked `unchecked`.
13. Rounding never fails the test or makes an outlier.
14. Neither the order of the lines, nor a rough position's being exactly in line, gets a sound network refused.

## Other rules
### The file
- The semi-major axis is from 1 to 1e9 m, and the flattening from 0 to 1/2. A longitude is from -180 to 180. A distance is above 0, and at most half the equator.
- A bearing or a direction can't be taken from a point that's given as exactly at a pole.
- A name is one word, without `#` or control characters, and its case matters.
- A file needs one ellipsoid and at least one measurement. Only one mistake is reported, and those in measurements are looked for last.
- A line ends with LF or CR LF. A CR alone counts as a space, so it doesn't end a comment.

### What holds a network
- Measurements count as independent, even repeated ones, and fixed points as free of error.
- A measurement between two fixed points moves nothing, but gets a residual and counts in the chi-square test.
- A fixed point that nothing is measured to is listed. A free one is a datum defect.
- Fixed points at one position, to 1e-11 degrees, hold no more than one of them does. Nor do the two poles, or on a sphere any two opposite points.
- A bearing to a fixed pole holds nothing, though a direction to one does. Any part of a network whose fixed points are all at the poles can turn about the polar axis, even with bearings, which is a datum defect.
- A hold by the Earth's curvature alone, as with a bearing there and back and no distance, is a datum defect at any size of network.
- Repeated readings of a set's only target hold nothing, but do check each other.

### The fit
- Datum defects are looked for first. After that, only the first pair whose geodesic fails is named. Exactly opposite points count as not converging, even on a sphere.
- A set's zero is the one that fits best of all, even if a reading is half a turn out. Of two that fit equally well, the same one is chosen however the readings are turned.
- Rough positions count as in line if the first round can't be made, or would move a point by more than a line's length and over ten times as far as any measurement is out. The rounds that take them off the line aren't counted. If the points are still in line where they fit, the network is judged from the rough positions.
- A start that's balanced exactly between two equally good fits goes to one of them, the same in every run and in any order of the lines. The points' names can change which.
- A fit has from 2 to 50 rounds to settle in, and where rounds alone won't do, going straight downhill counts as one of them. It does that if it stops on a ridge, or over 1 mm short of a best fit. If it's still sliding off a ridge after 50, it goes back and down from there, and the rounds that it wasted aren't counted. Otherwise it goes down from its best round, once, and gets 3 more, if that round had a unit error under 3 and the rounds would have closed in on that bottom in the end. A fit that would swing about its answer for ever is refused, however good the rough positions are.

### Scores and the report
- Scores, and the limit on a line's uncertainty, use the stated uncertainties even when the chi-square test fails or `--a-posteriori` is given.
- Where the Earth's curvature alone shows a thousandth or more of a needed measurement's error, as it can on long lines, near a pole or for a rough distance, that measurement is scored, and can tie with the one that's wrong.
- If the test fails and every measurement is `unchecked`, the warning names no line. That takes over a thousand of them.
- An outlier alone doesn't change the exit code, and no measurement is ever dropped.
- Each measurement has a rounding, which on the Earth is about 3 nm along or across a short line. A network is only refused for rounding if its failed test, or one of its outliers, goes when twice that is added to every uncertainty. A needed, faint line is no outlier, so it alone gets no such refusal. In the search for second places, no uncertainty counts as less than 20 times its rounding.
- Coordinates have 9 decimals, or 10 if the semi-major axis is over 1e7 m, and 11 if it's over 1e8 m. A point's uncertainties are given to the nearest 0.1 mm, but never as 0.
- A message names at most ten points of a group, and counts the rest.

### Second places
- Of two crossings, the second is the one further from the adjusted point. A crossing behind a bearing's station isn't one, and nor is one on the rest of an arc's circle.
- A second place within 0.1 mm of the point's own best fit is the same place. That and the 1 mm above shrink with the settling limit on a small ellipsoid.
