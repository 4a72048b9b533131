#!/bin/sh
# Runs test/stuck_stations.py with every kind of long answer, which takes about six minutes. As for
# any script, run it in an empty folder, with the built program's path in PROGRAM.
set -e
script="$(dirname "$0")/../test/stuck_stations.py"
kinds="exponents nans strays bad_times scraps history cut_short too_long"

"$script" damaged damaged damaged damaged
"$script" sound sound sound sound
"$script" $kinds repeats

# Here the two that shake answer in the middle of the first flood. With repeats, that's past the limit
# that README.md gives.
LAG=0 "$script" damaged sound $kinds
