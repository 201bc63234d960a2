#!/bin/sh
# Tests the built program's plan for one earthquake, and its exit code for a missing file.
set -eu

printf 'id,time,latitude,longitude,depth\ntohoku,2011-03-11T05:46:24.12Z,38.297,142.373,29\n' > quakes.csv
printf 'network,station,location,band,latitude,longitude\nIU,ANMO,00,BH,34.946,-106.457\n' > stations.csv
"$PROGRAM" plan --quakes quakes.csv --stations stations.csv > out
echo 'IU.ANMO.00.BH 2011-03-11T05:55:34.000000Z 2011-03-11T06:49:54.000000Z tohoku' | diff - out

code=0
"$PROGRAM" plan --quakes missing.csv --stations stations.csv 2> err || code=$?
test "$code" = 2
grep -q 'no such file' err
