# adjust

Surveyors place control points, the marks that maps are built on, by measuring more distances and angles between them than they strictly need. Those measurements never quite agree. This command finds the latitudes and longitudes that fit them best, by weighted least squares on an ellipsoid. It tells you how certain each point is and which measurement looks wrong, and it refuses a network that it can't solve reliably.

## An example
The file examples/quadrilateral.txt has one fixed point, three points that are only roughly known, and nine measurements:
```text
# WGS84
ellipsoid 6378137 1/298.257223563

point Church 52:12:00 0:07:12 fixed
point Beacon 52.231 0.120
point Mill   52.214 0.171
point Quarry 52.242 0.163

distance Church Beacon 3472.142 0.005
distance Church Mill   3835.963 0.005
distance Church Quarry 5548.608 0.005
distance Beacon Mill   3988.053 0.005
distance Beacon Quarry 3205.818 0.005
distance Mill   Quarry 3170.566 0.005
bearing  Church Beacon 359:59:53.5 3
bearing  Church Beacon   0:00:00.8 3
bearing  Mill   Quarry 350:17:37.5 3
```
Build the program, and run it on that file:
```sh
stet build
tmp/main examples/quadrilateral.txt
```
It prints this report:
```text
Ellipsoid        semi-major axis 6378137 m, flattening 1/298.257223563
Points           1 fixed, 3 adjusted
Measurements     9, with 3 to spare
Settled after    3 rounds
Chi-square test  passed: chi-square 5.38, unit error 1.34
Outliers         none
Uncertainties    from those stated for the measurements

Coordinates in degrees, with standard deviations and error ellipses in meters
point       latitude    longitude   north    east   major   minor  axis
Church  52.200000000  0.120000000   fixed
Beacon  52.231204265  0.119998958  0.0047  0.0293  0.0293  0.0047    90
Mill    52.214051727  0.171240602  0.0300  0.0140  0.0328  0.0047   156
Quarry  52.242137577  0.163415529  0.0255  0.0395  0.0469  0.0041   123

Residuals, measured minus computed, and scores in standard deviations of the residual
line  kind      from    to          measured      computed  residual  score
9     distance  Church  Beacon     3472.1420     3472.1437  -0.0017m  -0.96
10    distance  Church  Mill       3835.9630     3835.9653  -0.0023m  -1.33
11    distance  Church  Quarry     5548.6080     5548.6049   0.0031m   1.08
12    distance  Beacon  Mill       3988.0530     3988.0508   0.0022m   1.07
13    distance  Beacon  Quarry     3205.8180     3205.8196  -0.0016m  -0.80
14    distance  Mill    Quarry     3170.5660     3170.5679  -0.0019m  -1.14
15    bearing   Church  Beacon  359:59:53.50  359:59:55.77    -2.27"  -0.93
16    bearing   Church  Beacon    0:00:00.80  359:59:55.77     5.03"   2.06
17    bearing   Mill    Quarry  350:17:37.50  350:17:40.26    -2.76"  -1.14
```
With no file, or with `-`, the program reads standard input.

## Writing a network file
The lines can come in any order. Words are separated by spaces, and `#` starts a comment.

| Line | What it gives |
|-|-|
| `ellipsoid AXIS FLATTENING` | The semi-major axis is in meters. The flattening is written like `1/298.257223563` or `0.00335`. |
| `point NAME LATITUDE LONGITUDE` | This is a rough position for the fit to start from. North and east are positive. |
| `point NAME LATITUDE LONGITUDE fixed` | This point is held where it is. |
| `distance FROM TO VALUE UNCERTAINTY` | This is the length of the geodesic, the shortest path on the surface. Both numbers are in meters. |
| `bearing FROM TO VALUE UNCERTAINTY` | This is the geodesic's direction at FROM, from 0 to 360 degrees clockwise from true north. The uncertainty is in arcseconds. |
| `direction FROM TO VALUE UNCERTAINTY [SET]` | This is like a bearing, but it's read from the zero of its set. |

An angle is in decimal degrees, as in `-0.5`, or in degrees, minutes and seconds, as in `-0:30:00.0`. An uncertainty is one standard deviation, from 1e-9 to 1e9.

A total station reads directions from a zero that changes with each setup. Directions with the same FROM and the same SET make one set, and SET is `-` if you leave it out. The program fits each set's zero along with the coordinates, and lists the zeros in the report. The file examples/traverse.txt has four sets.

Write a measured angle as a set of two directions, and give each the angle's uncertainty divided by √2. This angle at A is 63:12:40 clockwise from B to C, and is good to 2":

    direction A B 0 1.414 first
    direction A C 63:12:40 1.414 first

## Reading the report
**The chi-square test** says whether the measurements agree as well as their uncertainties claim. A sound network fails it once in 100 times. The unit error is about 1 when the stated uncertainties are right.

**Each point** has standard deviations to the `north` and `east`. `major` and `minor` are the semi-axes of its standard error ellipse, and `axis` is the bearing of the longer one.

If the test fails, the points' and zeros' uncertainties are given as if every stated one had been multiplied by the unit error. A small job can pass though its errors are well over those stated, so the option `--a-posteriori` does the same for a network that passes. It never multiplies by less than 1.

**Each measurement** has a residual, which is its measured value minus the computed one, and a score, which is that residual in its own standard deviations. A score beyond 3.29 is marked `outlier`, as happens to one sound measurement in 1,000. The measurement with the highest score is named as the worst fit, so look at that one first. If several scores tie, the earliest line is named, but the mistake is as likely to be in any of them. A measurement is marked `unchecked` if the others would show little or nothing of a mistake in it.

**A second place** is somewhere else that a point's own measurements fit about as well, such as the mirror image that two distances allow. The report lists each point's nearest one, and standard error gets a warning. Check that point's rough position, or add a measurement that tells the two places apart.

## Exit codes and refusals
| Code | What happened |
|-|-|
| 0 | The network was adjusted. |
| 1 | The network was refused. Standard error says why, and nothing goes to standard output. |
| 2 | The command line or the file has a mistake. |
| 3 | The report couldn't be written. |
| 4 | The network failed the chi-square test. The report is printed with a warning, so that you can find the blunder. |

A network is refused for any of these reasons:
- It has a datum defect, which means that all or part of it can slide, turn or change scale.
- A geodesic can't be worked out, because its ends are nearly opposite on the globe or are in the same place.
- Its geometry is so weak that rounding would spoil the answer, or a line's ends are uncertain by more than a third of its length.
- Rounding could be what fails the test or makes an outlier.
- The fit carries a point far from its rough position, or the positions don't settle.

For example, the sample can turn if its bearings are left out:

    $ grep -v ^bearing examples/quadrilateral.txt | tmp/main
    adjust: refused: the network has a datum defect, so many sets of coordinates fit equally well.
      Beacon, Mill and Quarry can turn about Church. Add a bearing, or measurements to two fixed points.

## Limits
- There are no heights, so your measurements have to be reduced to the ellipsoid already.
- The fit finds the best answer near the rough positions. If the measurements allow a mirror image, the rough positions choose the side, and the uncertainties don't cover the other.
- A rough position that's in line with its targets can take the worse of two mirror images.
- A point that's nearly in line with its targets can be further out than its ellipse suggests.
- There can be a second answer with no warning. Points that can only flip together aren't looked for, so a side shot from a point can hide its second place. A point with bearings alone gets no second place, and the far side of the globe isn't searched. Gross blunders among a point's many measurements, or in a set, can hide one too.
- A gross blunder, such as a reversed direction, often gets a refusal that names no line.
- In a large network, a blunder can pass the test and exit with 0. Only the report names it.
- Measurements count as independent, so any that are pasted twice look like a check, and make the points look more certain.
- A line ends with LF or CR LF. A CR alone after a comment doesn't end it, so the next line is silently dropped.
- On the Earth, a geodesic can't be worked out within about 80 km of the opposite point. That region is much larger on a much flatter ellipsoid.
- A network of 10,000 points and 80,000 measurements takes about 4 seconds, and one of 90,000 points about 2 minutes and 650 MB. With a set of directions at every station, they take 5 to 20 seconds and about 5 minutes.

## What's proved, and what's only tested
The compiler proves the rules below for every run that doesn't crash. The proofs take the network as it was read and the geodesics as they were computed, so reading the file and working out the geodesics are only tested.

| This is proved | This is only tested |
|-|-|
| A fixed point comes out of the fit exactly as it went in. Every other point gets an uncertainty. | The uncertainties are the right size. |
| Every measurement that's adjusted has an uncertainty from 1e-9 to 1e9. | All of that range is accepted. |
| Every measurement gets a residual, worked out from the final positions and its set's reported zero. A bearing's or a direction's residual goes the short way round, so readings either side of north are close together. | Each zero is the one that fits best. |
| A network with a free point is refused if it has no fixed point, or has only one and no bearing or no distance. No coordinates are given if any other datum defect is found. | The other datum defects are found, and all are explained correctly. |
| If a geodesic fails in the fit, the network is refused, and the message names a pair that failed. | A geodesic fails only where it should. |
| Of the scores that were worked out, the worst fit is the earliest that prints like the highest. Every score beyond 3.29 is shown and marked, and a failed test's worst fit is shown too. A faintly checked measurement that the network was found to need is never scored or named. | The scores are the right size, the right measurements count as checked, faint or needed, and the summary and the warning name the worst fit. |
| Only free points get second places, one each at most, and each is said to add under 10 to chi-square. | Second places are found, are the nearest, and fit as stated. |
| The tables have a row for each point, second place, set and measurement, with its own names and numbers. | The digits, the layout and most of the summary are right. |
| All the points' and zeros' uncertainties use one factor. It's the unit error if the test failed, the larger of that and 1 if it passed with `--a-posteriori`, and otherwise 1. The option changes nothing else in the tables. | The factor gives what larger stated uncertainties would, and the option leaves the warnings alone. |
| A refusal exits with 1, with its explanation on standard error and nothing on standard output. An adjusted network exits with 0 only if its report was written and the test didn't fail, and with 4 if it was written and the test failed. | Sound networks aren't refused, the test's arithmetic is right, and so are exit codes 2 and 3. |

Some rules are checked on every run, and the network is refused if it can't meet them. It's proved that no coordinates are given until a whole round has moved no point by more than 0.01 mm, and a look for a better fit nearby has found none. That the rounds lead to the best fit, that each move goes as far as it should, and that the look finds whatever there is, are only tested. So are the checks for weak geometry, for rounding and for a point that's carried far away.

The tests compare the program with published geodesics, with the true positions of simulated surveys, and with slow, plain models that don't use its solver. They include thin layouts, poor rough positions, blunders, shuffled lines and networks of 10,000 points or more.

## Working on the program
Run `stet prove --thorough` and `stet test --thorough --scripts` to check a change. NOTES.md has the rules that must always hold, and the finer ones that this page leaves out.

Start reading at src/adjustment.stet, which takes these steps:
1. It looks for datum defects (datum.stet and rigidity.stet).
2. It fits the positions in Gauss-Newton rounds (fit.stet, first_round.stet and normal_equations.stet), and goes downhill by Newton's method where those would stick (descent.stet).
3. It works out the uncertainties (precision.stet and redundancy.stet).
4. It scores the measurements (score.stet), and rules out rounding (rounding.stet).

Then src/main.stet looks for second places (second_place.stet) and prints the report (report.stet).

A module's tests are beside it, and those that span several modules are named for their subject, as ridges.tests is. The tests in src/main.tests and src/command/ run the whole command, and the scripts in test/ run the built program.
