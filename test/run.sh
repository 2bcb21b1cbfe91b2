#!/bin/sh
# Tries the built program, $PROGRAM, in an empty folder.
set -eu

printf 'from,direction,to\nGate,north,Harbor\n' > town.csv
"$PROGRAM" town.csv | grep -q '2 zones, 1 exit'
"$PROGRAM" --help | grep -q usage
