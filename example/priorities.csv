satellite,priority
NOAA 19,1
ISS,2
Aqua,1
