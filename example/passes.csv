satellite,rise,set
ISS,1799020600,1799021140
NOAA 19,1799056800,1799057580
NOAA 19,1799057100,1799057700
ISS,1799193360,1799193930
NOAA 19,1799312355,1799313200
ISS,1799503200,1799503800
