#!/bin/sh
# Runs the built program, $PROGRAM, on the largest group that's allowed, once it's been switched off,
# and on a campaign with a great many groups that are off.
set -eu
. "$(dirname "$0")/helpers.sh"

expect_line() {
  grep -qxF -- "$1" report || { echo "expected '$1', but got: $(tail -n 40 report)"; exit 1; }
}

largest_campaign > campaign
timeout 100 "$PROGRAM" campaign --out live.csv > report

echo '  off' >> campaign
timeout 100 "$PROGRAM" campaign --since live.csv --changes changes.csv --out sheet.csv \
  --search 'brand100 colour100 kind499' > report
rows="$(grep -c '' sheet.csv) $(grep -c '' changes.csv) $(grep -c ^Remove, changes.csv)"
[ "$rows" = '1 4990001 4990000' ] || { echo "expected only removals, got $rows"; exit 1; }
expect_line '  All (off): keywords +0 -4,990,000, exclusions +0 -0'
expect_line '    All: would match, but is off'
rm live.csv changes.csv

# This would take minutes if the groups that are off were compared pair by pair.
{
  echo 'campaign Many'
  seq 200000 | awk '{ print "group G" $1 "\n  off\n  phrase w" $1 }'
} > campaign
timeout 30 "$PROGRAM" campaign --search w200000 > report
expect_line '    G200000: would match, but is off'
