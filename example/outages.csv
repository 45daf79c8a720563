start,end
1799312400,1799313000
