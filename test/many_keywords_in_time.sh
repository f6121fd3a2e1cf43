#!/bin/sh
# Runs the built program, $PROGRAM, on large campaigns. Most would take many times longer if
# steering went through every pair or combination of keywords.
set -eu
. "$(dirname "$0")/helpers.sh"

group() { printf 'group %s\n  priority %s\n  any-order %s\n' "$1" "$2" "$3"; }

# Compiles the campaign on standard input, and checks how many keywords and exclusions it gives.
expect_rows() {
  { echo 'campaign Large'; cat; } > campaign
  timeout 50 "$PROGRAM" campaign --out sheet.csv > report
  rows="$(grep -c ',Broad' sheet.csv) $(grep -c ',Negative Broad' sheet.csv)"
  [ "$rows" = "$1 $2" ] || { echo "expected $1 keywords and $2 exclusions, got $rows"; exit 1; }
  if grep Overlaps report; then exit 1; fi
}

# Each level needs just one blocking word for each word of the list that the level above adds.
{
  list brand 20; list colour 100; list kind 100
  group Brand 3 '{brand} {colour} {kind} shoes'
  group Colour 2 '{colour} {kind} shoes'
  group Kind 1 '{kind} shoes'
  group All 0 'shoes'
} | expect_rows 210101 220

# Each exclusion is shortened, which has to be safe for all 5,000 keywords.
{
  list brand 300; list model 100; list kind 5000
  group Model 1 '{brand} {model} shoes'
  group Kind 0 '{kind} shoes'
} | expect_rows 35000 30000

# One odd keyword keeps any exclusion from being shortened.
{
  list colour 50; list kind 2000
  group Colour 1 '{colour} {kind} shoes'
  group Kind 0 '{kind} shoes'
  echo '  any-order cheap kids trainers'
} | expect_rows 102001 100000

# Each tier leaves the next one's words to it, so a search can climb them in 40^6 ways.
{
  for tier in a b c d e f; do list $tier 40; done
  group All 0 'shoes'
  group A 1 '{a} shoes'; echo '  exclude any-order {b}'
  group B 2 '{b} shoes'; echo '  exclude any-order {c}'
  group C 3 '{c} shoes'; echo '  exclude any-order {d}'
  group D 4 '{d} shoes'; echo '  exclude any-order {e}'
  group E 5 '{e} shoes'; echo '  exclude any-order {f}'
  group F 6 '{f} shoes'
} | expect_rows 241 840
