#!/bin/sh
# Checks that the first campaign in README.md runs as shown with the built program, $PROGRAM.
set -eu

# Prints the fenced block that has this number.
block() { awk -v n="$1" '/^```/ { fences++; next } fences == 2 * n - 1' "$(dirname "$0")/../README.md"; }

block 1 > shop.campaign
mkdir out
ln -s "$PROGRAM" out/keywords
block 2 | sh > report
tr -d '\r' < sheet.csv > rows
block 3 | diff - rows
block 4 | diff - report
