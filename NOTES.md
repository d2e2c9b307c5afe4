# Notes

## Open questions about the spec
None so far.

## Rules that must always hold
1. The coordinates that I'm given are the ones that fit my measurements best, and they had settled.
2. A point that I hold fixed never moves.
3. Bearings just either side of north count as close together.
4. If my network is free to slide or turn, it's refused, and I'm told why.
5. If a geodesic can't be worked out, I'm told which pair, and I get no coordinates.
6. Every measurement gets its residual, and no point is made to look more certain than it is.
