#!/bin/sh
# Tries the built program, $PROGRAM, in an empty folder.
set -eu

printf 'from,direction,to\nGate,north,Harbor\n' > town.csv
"$PROGRAM" town.csv -o town.svg
grep -q '2 zones, 1 exit' town.svg
"$PROGRAM" --help | grep -q usage
"$PROGRAM" --help | grep -q -e --brief
