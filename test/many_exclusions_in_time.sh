#!/bin/sh
# Runs the built program, $PROGRAM, on campaigns in which a higher group has thousands of keywords and
# thousands of exclusions of its own. Going through the one for each of the other takes minutes.
set -eu
. "$(dirname "$0")/helpers.sh"

# Compiles the campaign on standard input, and checks the rows of the report's table.
expect_table() {
  { echo 'campaign Own'; cat; } > campaign
  timeout 30 "$PROGRAM" campaign --out sheet.csv > report || { echo "ended with $?"; exit 1; }
  found=$(sed '1d; /^$/,$d' report | tr -s ' ')
  [ "$found" = "$(printf '%s\n' "$@")" ] || { echo "expected $*, got $found"; exit 1; }
}

# Takes a line for the exact group, and one for the phrase group.
funnel() {
  list brand 400; list model 100
  printf 'group Exact\n  priority 2\n  exact {brand} {model} shoes\n  %s\n' "$1"
  printf 'group Phrase\n  priority 1\n  phrase {brand} {model} shoes\n  %s\n' "$2"
  printf 'group All\n  any-order shoes\n'
}

# Excluding by hand what the program would exclude anyway gives the same sheet.
funnel '' '' | expect_table 'Exact 2 40,000 0 40,000 - 0 0' \
  'Phrase 1 40,000 40,000 80,000 - 0 40,000' 'All 0 1 40,000 40,001 - 0 40,000'
mv sheet.csv added.csv
funnel '' 'exclude exact {brand} {model} shoes' | expect_table 'Exact 2 40,000 0 40,000 - 0 0' \
  'Phrase 1 40,000 40,000 80,000 - 0 0' 'All 0 1 40,000 40,001 - 0 40,000'
cmp sheet.csv added.csv

# Takes the number of brands, the keywords' kind, and what the group excludes.
models() {
  list brand "$1"; list model 1000; list junk 5000
  printf 'group Models\n  priority 1\n  %s {brand} {model} shoes\n  exclude %s\n' "$2" "$3"
  printf 'group All\n  any-order shoes\n'
}

models 500 exact 'any-order {junk}' | expect_table 'Models 1 500,000 5,000 505,000 - 0 0' \
  'All 0 1 500,000 500,001 - 0 500,000'

for kind in exact phrase any-order; do
  for excluded in exact phrase any-order; do
    models 200 $kind "$excluded {junk}" | expect_table 'Models 1 200,000 5,000 205,000 - 0 0' \
      'All 0 1 200,000 200,001 - 0 200,000'
  done

  # No group takes over the searches that are excluded here, so All has to keep every keyword.
  models 100 $kind 'exact {brand} {model} shoes' \
    | expect_table 'Models 1 100,000 100,000 200,000 - 0 0' 'All 0 1 0 1 - 0 0'
done
