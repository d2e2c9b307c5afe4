# A traverse from A to B, with a set of directions at each station.
ellipsoid 6378137 1/298.257223563
point Spire 52.0080886 0.9941757 fixed
point A 52.0000000 1.0000000 fixed
point T1 52.00113 1.00496
point T2 51.99979 1.00816
point B 52.0008089 1.0138327 fixed
point Mast 51.9937088 1.0218411 fixed
direction A Spire 0:02:28.7 2
direction A T1 93:50:15.2 2
distance A T1 362.186 0.003
direction T1 A 0:50:25.3 2
direction T1 T2 235:01:20.0 4
distance T1 T2 265.442 0.003
direction T2 T1 286:43:26.5 4
direction T2 B 56:26:40.5 2
distance T2 B 406.235 0.003
direction B T2 2:14:57.5 2
direction B Mast 253:38:58.6 2
