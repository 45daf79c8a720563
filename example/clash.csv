satellite,rise,set
ISS,1799056800,1799057400
NOAA 19,1799057100,1799058000
Aqua,1799058600,1799058700
