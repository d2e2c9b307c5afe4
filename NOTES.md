# Notes

## Rules that must always hold
1. The coordinates that I'm given have settled, and fit my measurements better than any nearby, wherever the fit started.
2. A point that I hold fixed never moves.
3. Bearings just either side of north count as close together.
4. If my network is free to slide, turn or change scale, it's refused, and I'm told why. If directions hold it, it isn't called a datum defect.
5. If a geodesic can't be worked out, I'm told which pair, and I get no coordinates.
6. Every measurement gets its residual, and no point or zero is made to look more certain than it is.
7. If one point alone has a second place, I'm told where, and any place that I'm told of really fits as stated. That doesn't cover the far side of the globe.
8. Turning all of a set's readings by the same angle turns its zero, and changes no coordinate, uncertainty or residual.
9. `--a-posteriori` changes no coordinate, zero, residual, score, second place, warning, refusal or exit code.
10. Every point's and zero's uncertainties are those that my measurements would give if theirs were larger by the summary's factor, taken in full and not to two decimals.
11. Every measurement of the network that was read has an uncertainty from 1e-9 to 1e9.
12. A faintly checked measurement that my network can't do without is never scored or blamed. Of all the others that are checked, the one that's named as the worst has the highest score, and no outlier is marked `unchecked`.
13. Rounding never fails the test or makes an outlier.
14. Neither the order of the lines, nor a rough position's being exactly in line, gets a sound network refused.

## Other rules
### The file
- The semi-major axis is from 1 to 1e9 m, and the flattening from 0 to 1/2. A longitude is from -180 to 180. A distance is above 0, and at most half the equator.
- A bearing or a direction can't be taken from a point that's given as exactly at a pole.
- A point's or a set's name is one word, without `#` or control characters, and its case matters.
- A file needs one ellipsoid and at least one measurement. Only one mistake is reported, and those in measurements are looked for last.
- Outside a comment, a CR alone counts as a space.

### What holds a network
- Fixed points count as free of error. A measurement between two of them moves nothing, but gets a residual and counts in the chi-square test.
- A fixed point that nothing is measured to is listed. A free one is a datum defect.
- Fixed points at one position, to 1e-11 degrees, hold no more than one of them does. Nor do the two poles, or on a sphere any two opposite points.
- A bearing to a fixed pole holds nothing, though a direction to one does. Any part of a network whose fixed points are all at the poles can turn about the polar axis, even with bearings, which is a datum defect.
- A hold by the Earth's curvature alone, as with a bearing there and back and no distance, is a datum defect at any size of network.
- Directions by themselves hold neither a network's turn nor its scale. A sight between two fixed points, or a bearing to one target, orients that whole set and no other. A set with just one target holds nothing, though repeated readings of it check each other. Directions alone can resect a point from three known points, unless it's on the circle through them.

### The fit
- Datum defects are looked for first. After that, only the first pair whose geodesic fails is named. Exactly opposite points count as not converging, even on a sphere.
- Each set's zero takes one from the measurements to spare, and all the uncertainties and scores allow for its being uncertain. A direction's computed value is the geodesic's bearing minus that zero.
- A set's zero is the one that fits best of all, even if a reading is half a turn out. Of two that fit equally well, the same one is chosen however the readings are turned.
- Rough positions count as in line if the first round can't be made, or would move a point by more than a line's length and over ten times as far as any measurement is out. The rounds that take them off the line aren't counted. If the points are still in line where they fit, the network is judged from the rough positions.
- The order of the lines changes nothing in the fit. A start that's in line, or balanced exactly between two equally good fits, goes to the same side in every run, though the points' names can change which.
- A fit has settled when a round moves no point by more than 0.01 mm, or proportionally less if the semi-major axis is under 5,000 km. It has from 2 to 50 rounds for that, and where rounds alone won't do, going straight downhill counts as one of them. It does that if it stops on a ridge, or over 1 mm short of a best fit. If it's still sliding off a ridge after 50, it goes back and down from there, and the rounds that it wasted aren't counted. Otherwise it goes down from its best round, once, and gets 3 more, if that round had a unit error under 3 and the rounds would have closed in on that bottom in the end. A fit that would swing about its answer for ever is refused, however good the rough positions are.
- A point has been carried too far if its longest line is over ten times as long as any of its lines was, either as measured or between the rough positions.

### Uncertainties
- A distance holds a point on an arc, which curves out of a long, thin ellipse. The uncertainties allow for that, to second order and as if on flat ground, so they can be larger than a textbook adjustment's. The curve grows by the square of the summary's factor, so such an ellipse widens by more than the factor, and its axis can turn.
- If the test fails, or there are no measurements to spare, `--a-posteriori` changes nothing. If it passes with a unit error under 1, the summary says `1.00 times those stated, as asked`.
- The limit on a line's uncertainty is on that of one end relative to the other. It and the scores go by the stated uncertainties, whatever the summary's factor.

### Scores
- Scores are compared without their signs, and tie if they print alike. With one measurement to spare, they all tie.
- A measurement is faintly checked if under a thousandth of its error would show in its residual. It's then marked `unchecked`, unless it's an outlier or the worst fit of a failed test.
- The network needs a measurement if leaving out that one line would make a datum defect. Only the Earth's curvature can check it. If that check isn't faint, as can happen on long lines, near a pole or for a rough distance, the measurement is scored, and can tie with the one that's wrong.
- If the test fails and every measurement is `unchecked`, the warning names no line. That takes over a thousand of them.
- An outlier alone doesn't change the exit code, and no measurement is ever dropped.

### Rounding
- Each measurement has a rounding, which on the Earth is about 3 nm along or across a short line. A network is only refused for rounding if its failed test, or one of its outliers, goes when twice that is added to every uncertainty. That takes a measurement that's stated to about a micrometer or less, and is checked by others as fine or by fixed points. A needed, faint line is no outlier, so it alone gets no such refusal. A check is lost in rounding, and counts as none, if under 1e-14 of the error would show. That limit is higher where very precise measurements lie on a loosely held line: about 3e-13 for distances of 0.1 mm on a line that's held to 1 degree. In the search for second places, no uncertainty counts as less than 20 times its rounding.

### The report
- Coordinates have 9 decimals, or 10 if the semi-major axis is over 1e7 m, and 11 if it's over 1e8 m. A point's uncertainties are given to the nearest 0.1 mm, but never as 0.
- A message names at most ten points of a group, and counts the rest.

### Second places
- With every other point left where it was adjusted, a free point has a second place if its own measurements have another best fit that adds less than 10 to chi-square, by the stated uncertainties, or lowers it. They include the whole of each set that it's the station or a target of, and those zeros are fitted afresh there.
- Second places change no coordinate, uncertainty or exit code. A geodesic that fails in the search for them refuses nothing.
- A distance holds a point on an arc, and so do two directions of one set at the point. The search only looks around where an arc crosses another arc, or a bearing, for a second time. A direction to the point counts as a bearing, if its set has another target.
- A firmly held point is searched from two measurements that cross sharply. Any other is searched from its eight most different ones, or four if it has over 64. Each arc of a set counts as one, and each target makes arcs with up to six others.
- Of two crossings, the second is the one further from the adjusted point. A crossing behind a bearing's station isn't one, and nor is one on the rest of an arc's circle.
- A second place within 0.1 mm of the point's own best fit is the same place. That and the 1 mm above shrink with the settling limit on a small ellipsoid.
