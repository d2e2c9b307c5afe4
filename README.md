# adjust

Finds the best-fitting coordinates for survey points from distances, bearings and sets of directions on an ellipsoid, by weighted least squares. It reports the coordinates, their uncertainties and every residual, and refuses a network that it can't solve reliably.

    stet build
    tmp/main examples/quadrilateral.txt

With no file, or `-`, it reads standard input. `--a-posteriori` asks for [a posteriori uncertainties](#a-posteriori-uncertainties). A network of 10,000 points and 80,000 measurements takes about 4 seconds, and one of 90,000 points about 80 to 130 seconds and 650 MB. With a set of directions at every station, 10,000 points take 5 to 20 seconds, and 90,000 about 5 minutes. One set with 5,000 targets takes under a second.

## The network file
Lines come in any order, which changes nothing in the fit. Words are separated by spaces, and `#` starts a comment.

| Line | Meaning |
|-|-|
| `ellipsoid AXIS FLATTENING` | The semi-major axis in meters, and the flattening, as in `1/298.257223563`, `0.00335` or `0` |
| `point NAME LATITUDE LONGITUDE` | A rough position. North and east are positive |
| `point NAME LATITUDE LONGITUDE fixed` | A point that's held where it is |
| `distance FROM TO VALUE UNCERTAINTY` | The length of the geodesic. Both numbers are in meters |
| `bearing FROM TO VALUE UNCERTAINTY` | The geodesic's direction at FROM, from 0 to 360 clockwise from true north. The uncertainty is in arcseconds |
| `direction FROM TO VALUE UNCERTAINTY [SET]` | Like a bearing, but clockwise from the zero of its [set](#sets-of-directions) |

An angle is in decimal degrees, as in `-0.5`, or in degrees, minutes and seconds, as in `-0:30:00.0`. An uncertainty is one standard deviation. Measurements have to be reduced to the ellipsoid already, since there are no heights.

The fit starts from the rough positions and finds the best answer near them. Where the measurements allow a mirror image, as distances alone often do, the rough positions choose the side. One that's in line with its targets goes to either side, the same in every run. The uncertainties don't cover the other side, so look for a warning of [second places](#second-places).

## Sets of directions
A total station reads directions from a zero that changes with each setup. Directions with the same FROM and the same SET make one set, wherever their lines are. SET is one word, and is `-` if it's left out. The true bearing of each set's zero is fitted with the coordinates, and takes one from the measurements to spare.

A measured angle is a set of two. This one is 63:12:40 at A, clockwise from B to C. Each direction gets the angle's uncertainty, here 2", divided by √2:

    direction A B 0 1.414 first
    direction A C 63:12:40 1.414 first

Directions by themselves hold neither a network's turn nor its scale. A sight between two fixed points, or a bearing to one target, orients that whole set and no other. A set with just one target holds nothing. Directions alone can resect a point from three known points, unless it's on the circle through them.

If there are sets, a table just before the residuals lists them, as for examples/traverse.txt:
```text
Sets of directions, with the true bearing of each zero and its standard deviation
station  set          zero  deviation
A        -    335:59:59.80      1.70"
T1       -    249:00:01.97      2.34"
T2       -     17:18:00.89      2.24"
B        -    251:30:00.02      1.67"
```
A direction's computed value is the geodesic's bearing minus that zero. All the uncertainties and scores allow for the zeros being uncertain.

## The report
```text
Ellipsoid        semi-major axis 6378137 m, flattening 1/298.257223563
Points           1 fixed, 3 adjusted
Measurements     9, with 3 to spare
Settled after    3 rounds
Chi-square test  passed: chi-square 5.38, unit error 1.34
Outliers         none
Uncertainties    from those stated for the measurements

Coordinates in degrees, with standard deviations and error ellipses in meters
point       latitude    longitude   north    east   major   minor  axis
Church  52.200000000  0.120000000   fixed
Beacon  52.231204265  0.119998958  0.0047  0.0293  0.0293  0.0047    90
Mill    52.214051727  0.171240602  0.0300  0.0140  0.0328  0.0047   156
Quarry  52.242137577  0.163415529  0.0255  0.0395  0.0469  0.0041   123

Residuals, measured minus computed, and scores in standard deviations of the residual
line  kind      from    to          measured      computed  residual  score
9     distance  Church  Beacon     3472.1420     3472.1437  -0.0017m  -0.96
10    distance  Church  Mill       3835.9630     3835.9653  -0.0023m  -1.33
11    distance  Church  Quarry     5548.6080     5548.6049   0.0031m   1.08
12    distance  Beacon  Mill       3988.0530     3988.0508   0.0022m   1.07
13    distance  Beacon  Quarry     3205.8180     3205.8196  -0.0016m  -0.80
14    distance  Mill    Quarry     3170.5660     3170.5679  -0.0019m  -1.14
15    bearing   Church  Beacon  359:59:53.50  359:59:55.77    -2.27"  -0.93
16    bearing   Church  Beacon    0:00:00.80  359:59:55.77     5.03"   2.06
17    bearing   Mill    Quarry  350:17:37.50  350:17:40.26    -2.76"  -1.14
```
- `north` and `east` are a point's standard deviations. `major` and `minor` are the semi-axes of its standard error ellipse, and `axis` is the bearing of the longer one.
- A distance holds a point on an arc, which curves out of a long, thin ellipse. The uncertainties allow for that, to second order and as if on flat ground, so where a network is loosely oriented or very thin they're larger than a textbook adjustment's.
- The unit error is about 1 when the stated uncertainties are right. If the chi-square test fails, at the 1% level, the points' and zeros' uncertainties are given as if every stated uncertainty had been multiplied by it. The arcs' curves grow by its square, so a long, thin ellipse widens by more than that, and its axis can turn.
- A score beyond 3.29 is marked `outlier`, which happens to one sound measurement in 1,000.
- The worst fit is the highest score, sign aside, of all the measurements that count as checked. Of scores that print alike, the earliest line is named. Such ties can't be told apart, so the mistake is as likely to be in any of them. With one measurement to spare, all the scores tie.
- A measurement is marked `unchecked` if nothing checks it, or if it's only faintly checked, so that under a thousandth of its error would show in its residual.
- A faintly checked measurement counts as checked only if the network could do without it. It then shows its score all the same if it's an outlier, or the worst fit of a failed test.
- If leaving out that one line would make a datum defect, it has no score, isn't an outlier, and is never named. Only the Earth's curvature checks such a line, as it does the one distance between two points that have bearings there and back.
- A check is lost in rounding, and counts as none, if under 1e-14 of the error would show, as in a measurement that's ten million times as precise as what checks it. The limit is higher where very precise measurements lie on a loosely held line: about 3e-13 for distances of 0.1 mm on a line that's held to 1 degree, and 100 times that if they're ten times as precise.

## A posteriori uncertainties
A small job can pass the chi-square test though its errors are well over those stated. With `--a-posteriori`, a network that passes is treated the same way: each ellipse, `north`, `east` and zero's deviation is given as if every stated uncertainty had been multiplied by the unit error. The summary gives the factor:

    $ tmp/main --a-posteriori examples/quadrilateral.txt | grep ^Uncertainties
    Uncertainties    1.34 times those stated, as asked

- The factor is never under 1, since a few measurements often agree well by luck. If the unit error is less, the uncertainties stay as they are, and the summary says `1.00 times those stated, as asked`.
- If the test fails, or there are no measurements to spare, the option changes nothing.
- It never changes a coordinate, zero, residual, score, second place, warning, refusal or exit code.

## Second places
With every other point left where it was adjusted, a free point has a second place if its own measurements have another best fit that adds less than 10 to chi-square, by the stated uncertainties, or lowers it. Its own measurements include the whole of each set that it's the station or a target of, and those zeros are fitted afresh there. The summary then ends with a row that names those points, standard error gets a warning, and a table before the residuals gives each one's nearest second place:
```text
Second places in degrees, with meters away and what each adds to chi-square
point      latitude    longitude    away  adds
P      52.000179648  1.005824304  39.930  0.00
```
The coordinates, uncertainties and exit code aren't affected. Check the rough position, or add a measurement that tells the two places apart.

The search has limits, so no warning doesn't mean that there's only one answer:
- Points that can only flip together aren't looked for.
- A distance holds a point on an arc, and so do two directions of one set at the point. It only looks around where an arc crosses another arc, or a bearing, for a second time. A direction to the point counts as a bearing, if its set has another target. So a point with bearings alone gets none.
- Like bearings, the arcs of directions can meet yet again thousands of kilometers round the globe. Those crossings aren't looked for.
- A second place has to suit all of a point's measurements, so not every pair is needed. A firmly held point is searched from two that cross sharply. Any other is searched from its eight most different ones, or four if it has over 64. Each arc of a set counts as one, and each target makes arcs with up to six others. With gross blunders among more than that, or in a set, one can be missed.

## Refusals and exit codes
| Code | Meaning |
|-|-|
| 0 | The network was adjusted |
| 1 | It was refused. Standard error says why, and nothing goes to standard output |
| 2 | The command line or the file has a mistake |
| 3 | The report couldn't be written |
| 4 | It was adjusted, but failed the chi-square test. The report is printed, with a warning, so that you can find the blunder |

A network is refused if:
- it has a datum defect, so that all or part of it can slide, turn or change scale
- a geodesic doesn't converge, which on the Earth happens within about 80 km of the opposite point, and much further from it on a much flatter ellipsoid
- a measurement's two points are in the same place
- its geometry is so weak that rounding would spoil the answer, or the ends of a measured line are uncertain, relative to each other, by more than a third of its length
- the test fails, or there's an outlier, and rounding could be the cause. That takes a measurement that's stated to about a micrometer or less, along or across its line, and that's checked by others as fine or by fixed points. A bearing that's merely held by a tiny uncertainty adds no rounding to chi-square
- the fit has carried a point so far that its longest line is over ten times as long as any of its lines was, either as measured or between the rough positions. Bearings that nearly coincide meet again far round the globe
- the positions are still moving by more than 0.01 mm after 50 rounds, unless they're only sliding off a ridge between two better fits, or closing in slowly on a fit with no gross blunder. On an ellipsoid whose axis is under 5,000 km, that limit shrinks in proportion

For example, without its bearings the sample can turn:

    $ grep -v ^bearing examples/quadrilateral.txt | tmp/main
    adjust: refused: the network has a datum defect, so many sets of coordinates fit equally well.
      Beacon, Mill and Quarry can turn about Church. Add a bearing, or measurements to two fixed points.

## How it works
Geodesics come from Vincenty's iteration, with quadrature in place of his series (src/geodesic.stet). Datum defects are found from what is measured and fixed, with no tolerance (src/datum.stet, src/rigidity.stet). The same search finds the measurements that the network can't do without. The fit is Gauss-Newton on sparse normal equations (src/fit.stet, src/sparse.stet), in an order that goes by names and not by lines (src/unknowns.stet). Damped rounds first take it off rough positions that are in line. Zeros are unknowns in those, and are also fitted afresh wherever the points are, so they need no rough values (src/zero.stet). Where it stops, Newton's method checks for a ridge between better fits, and goes down from one (src/descent.stet, src/curvature.stet). Scores are worked out in twice a float's precision if they need it (src/score.stet). src/adjustment.stet puts these together. Second places are found afterwards, by the same descent from each point's second crossings (src/second_place.stet, src/hold.stet, src/crossing.stet).

## What's proved, and what's tested
The proofs are about runs that don't crash. They take the network as it was read, and the geodesics as they were computed. That the file is read correctly, and that the geodesics' lengths and bearings are right, is only tested.

| Proved | Where the proof stops |
|-|-|
| Every measurement that's read and adjusted has an uncertainty from 1e-9 to 1e9 | That all of that range is accepted is only tested. The search for second places merges some directions, and those needn't keep to it |
| The coordinates are the result of a whole round of the fit that moved no point by more than 0.01 mm. A fit that doesn't get there is refused, so this is checked on every run | That a round leads toward the best fit, and that a move of so many meters goes that far, are only tested |
| No coordinates are given until a look for a better fit nearby has found none. So this too is checked on every run | That the look finds one wherever there is one is only tested |
| A fixed point comes out of the fit exactly as it went in | Printing rounds it like any other |
| A bearing's or a direction's residual goes the short way round, so readings either side of north, or of the zero, are close together | |
| A network with a free point is refused as a datum defect if it has no fixed point, or if it has only one and no bearing or no distance. If any other datum defect is found, no coordinates are given | Finding the others is only tested: loose parts, hinges, turns about the polar axis, and whatever else sets of directions leave free. So is the explanation that you're given |
| If a geodesic fails in the fit, the network is refused for that reason. The message names the ends of a measurement whose geodesic failed, at positions that the fit had reached | Which geodesics fail is only tested. One that fails in the search for second places refuses nothing |
| Every measurement gets a residual, which is its value minus that of the geodesic computed between the final positions. For a direction, that's taken from its set's one reported zero | That the zero fits best is only tested |
| Every free point gets an uncertainty, and no fixed point does | The sizes of the uncertainties and scores, and of the zeros' deviations, are only tested |
| Second places are only given for free points, at most one each and in the order of the points, and what each is said to add is under 10 | That they're found, are the nearest, and fit as stated is only tested. So is their warning |
| What's printed is the report of the network that was read. Its tables have a row for each point, each second place that was found, each set and each measurement, with that one's own names and numbers | Turning numbers into digits, lining up the columns, the headings and the summary, apart from its factor, are only tested |
| Of the scores that were worked out, the worst fit is the earliest that prints like the highest. Every one beyond 3.29 is shown and marked `outlier`, and the worst fit of a failed test is shown too. Only a faint one is left `unchecked` | Which measurements are checked or faint, and the sizes of their scores, are only tested. So is the wording that names the worst fit, and the count of outliers |
| A faintly checked measurement that the network was found to need has no score, and isn't the worst fit | Finding which are needed is only tested. So are how faint each check is, and that all the others keep their scores |
| The report works out every free point's ellipse, `north` and `east`, and every zero's deviation, with one factor. If the chi-square test failed, that's the unit error. If it passed and `--a-posteriori` was given, it's the larger of the unit error and 1. In both cases the summary shows it, rounded to two decimals. Otherwise it's 1 | That they're what uncertainties so much larger would give is only tested. So are the unit error's arithmetic, and that it's over 1 when the test fails |
| The tables' coordinates, zeros, residuals, scores, marks and second places come from the network alone, with or without `--a-posteriori` | That the option leaves the warnings and the rest of the summary alone is only tested |
| An adjusted network exits with 0 only if its report was written and the chi-square test didn't fail. Once it's written, the code is 4 if the test failed and otherwise 0, with or without `--a-posteriori` | The test's arithmetic, its warning, and exit codes 2 and 3 are only tested |
| A refused network prints nothing to standard output, sends its explanation to standard error, and exits with 1 | That sound networks aren't refused is only tested |

Checked on every run, and not proved: that the geometry is strong enough, that a failed test or an outlier is more than rounding, and that no point has been carried far from its rough position.

How the rest is tested:
- The geodesics, against published examples and a simulated bead that slides on the surface.
- That the coordinates fit best, by nudging them, and against the true positions of simulated surveys. These include thin layouts, rough positions as far out as the points are apart, uncertainties that differ 10,000-fold, and bearings that meet again far away. One has 10,000 points, measured with independent formulas.
- Rough positions that are in line, along a meridian, a parallel or a diagonal, for each kind of measurement.
- Starts that are balanced between two fits, against the exact answer, for one point or several, in any direction and order of lines.
- Second places, by nudging them and recomputing what they add, and against whole fits from rough positions all round a distance. One point has 20,000 measurements, and one network has 20,000 second places.
- The uncertainties and scores, by spoiling each measurement in turn, and over 400 noisy surveys. Each axis of an ellipse is compared with the real errors of surveys that are oriented from tightly to loosely. On the hard networks, the uncertainties are compared with a dense model's.
- The worst fit, with blunders in measurements up to 10,000 times as precise as the rest, beside side shots, in a long loop and in ties.
- Which faint checks count, by leaving out each line in turn, for all three kinds of measurement and with fixed points at the poles. One network has 20,000 distances that it needs.
- Sets of directions, by turning their readings, on the hard networks and the large one, and on ridges. A zero's deviation is compared with a dense model's, and with spoiling each measurement in turn. Second places are compared with whole fits from 20 starts, and one set has 20,000 targets.
- That the order of the lines doesn't matter, by shuffling the hard networks, which have to give the very same positions.
- That rounding fails no test and makes no outlier, on perfect surveys of small sites, with uncertainties down to 1e-9.
- `--a-posteriori`, by comparing reports with and without it, from perfect fits to failing ones. Enlarged uncertainties, against fitting again with larger stated ones.
- The searches for datum defects, against a plain search and the rank of a dense matrix, by making each move that's named, and on networks that are tied to the poles.
- Reading the file and writing the report, by examples, and by shuffling generated files and checking each cell of their reports' tables.
