# WGS84
ellipsoid 6378137 1/298.257223563

point Church 52:12:00 0:07:12 fixed
point Beacon 52.231 0.120
point Mill   52.214 0.171
point Quarry 52.242 0.163

distance Church Beacon 3472.142 0.005
distance Church Mill   3835.963 0.005
distance Church Quarry 5548.608 0.005
distance Beacon Mill   3988.053 0.005
distance Beacon Quarry 3205.818 0.005
distance Mill   Quarry 3170.566 0.005
bearing  Church Beacon 359:59:53.5 3
bearing  Church Beacon   0:00:00.8 3
bearing  Mill   Quarry 350:17:37.5 3
