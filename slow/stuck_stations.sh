#!/bin/sh
# Runs test/stuck_stations.py with every kind of long answer, which takes about six minutes. As for
# any script, run it in an empty folder, with PROGRAM, PORT and URL set.
set -e
script="$(dirname "$0")/../test/stuck_stations.py"
kinds="exponents nans strays bad_times scraps history repeats cut_short too_long"

"$script" damaged damaged damaged damaged
"$script" sound sound sound sound
"$script" $kinds

# Here the two that shake answer in the middle of the first flood.
LAG=0 "$script" damaged sound $kinds
