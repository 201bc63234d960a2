id,time,latitude,longitude,depth
tohoku,2011-03-11T05:46:24.120Z,38.297,142.373,29
ibaraki,2011-03-11T06:15:40.280Z,36.281,141.111,42.6
maule,2010-02-27T06:34:11.530Z,-36.122,-72.898,22.9
