#!/bin/sh
# Tests the output and exit codes of the built program, $PROGRAM. It runs in an empty folder.
set -eu

# Runs a command, saves what it prints in the files out and err, and checks its exit code.
expect_exit() {
  expected_code=$1
  shift
  code=0
  "$@" > out 2> err || code=$?
  if [ "$code" != "$expected_code" ]; then
    echo "$*: expected exit code $expected_code, but got $code: $(cat err)"
    exit 1
  fi
}

expect_text() {
  grep -qF -- "$2" "$1" || { echo "expected '$2' in $1, but got: $(cat "$1")"; exit 1; }
}

printf 'campaign Shoes\ngroup All\n  phrase {red|blue} shoes\n' > shoes.campaign
expect_exit 0 "$PROGRAM" shoes.campaign --out sheet.csv
expect_text sheet.csv 'Shoes,All,blue shoes,Phrase'

# A group that's too large is named even when the report can't be written.
printf '  limit 1\n' >> shoes.campaign
expect_exit 1 "$PROGRAM" shoes.campaign
expect_text out 'All has 2 rows, and its limit is 1'
expect_exit 3 sh -c '"$PROGRAM" shoes.campaign --out sheet.csv > /dev/full'
expect_text err 'over the size limit: All'

expect_exit 0 "$PROGRAM" "$(dirname "$0")/../examples/shoes.campaign" --search 'cheap red shoes'
expect_text out '"red running shoes" -> Coloured sports shoes'
expect_text out '"cheap red shoes" -> All shoes'
expect_text out 'Sports shoes and Sale both get "running cheap shoes": both have priority 2'

expect_exit 2 "$PROGRAM" missing
expect_text err 'no such file or folder'

expect_exit 0 "$PROGRAM" --help
expect_text out usage

# An output can't reach another file through a link, even to a file that isn't there yet.
ln -s sheet.csv live-link
ln -s new.csv new-link
expect_exit 2 "$PROGRAM" shoes.campaign --since sheet.csv --changes live-link
expect_text err 'the changes would overwrite the live sheet'
expect_exit 2 "$PROGRAM" shoes.campaign --since sheet.csv --out new-link --changes new.csv
expect_text err 'the changes would overwrite the sheet'
[ ! -e new.csv ] || { echo 'a refused run wrote new.csv'; exit 1; }

# Either output may be a pipe.
"$PROGRAM" shoes.campaign --since sheet.csv --out new.csv --changes /dev/fd/3 3>&1 > out 2> err \
  | cat > piped
expect_text piped 'Action,Campaign,Ad Group,Keyword,Criterion Type'
