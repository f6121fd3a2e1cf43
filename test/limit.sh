#!/bin/sh
# Runs the built program, $PROGRAM, on the largest campaign that's allowed, alone and as an update,
# and on some that are too large to expand.
set -eu
. "$(dirname "$0")/helpers.sh"

repeat() { yes "$2" | head -n "$1" | tr -d '\n'; }

# Compiles the campaign on standard input, and checks that it's soon refused at the given line.
expect_refusal() {
  cat > campaign
  code=0
  timeout 10 "$PROGRAM" campaign > report 2> err || code=$?
  [ "$code" = 2 ] && grep -q "campaign:$1: .* 5,000,000 " err && [ ! -s report ] \
    || { echo "expected line $1 to be refused, but got exit code $code: $(cat err)"; exit 1; }
}

largest_campaign > campaign
timeout 100 "$PROGRAM" campaign --out sheet.csv > report
rows=$(grep -c ',Exact' sheet.csv)
[ "$rows" = 4990000 ] || { echo "expected 4990000 keywords, got $rows"; exit 1; }

# Every row changes, and every search loses its ad.
sed 's/,brand/,make/' sheet.csv > live.csv
timeout 200 "$PROGRAM" campaign --since live.csv --changes changes.csv --out again.csv > report
cmp sheet.csv again.csv
rows="$(grep -c ^Add, changes.csv) $(grep -c ^Remove, changes.csv)"
[ "$rows" = '4990000 4990000' ] || { echo "expected 4990000 of each change, got $rows"; exit 1; }
grep -q 'All: keywords +4,990,000 -4,990,000,' report && grep -q '4,989,980 more searches' report \
  || { echo "unexpected report: $(cat report)"; exit 1; }
rm sheet.csv live.csv changes.csv again.csv

largest_campaign 1 | expect_refusal 7

# Neither the lists that a line uses nor its parts may be copied over and over before it's refused.
million() { list a 100; echo 'list million = {a} {a} {a}'; }
{ million; echo "exclude exact $(repeat 5000 '{million?} ')"; } | expect_refusal 3
{ million; echo "list more = $(repeat 5000 '{million}, ') last"; } | expect_refusal 3
echo "exclude exact $(repeat 300000 '{a|b} ')" | expect_refusal 1
