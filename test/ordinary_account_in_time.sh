#!/bin/sh
# Runs the built program, $PROGRAM, on accounts of an ordinary size: 150 groups in six priorities,
# each with 20 keywords and three exclusions. A search can be accepted by most of them at once.
# Each has to finish in time, with the sheet and the report that it gets without any shortcuts.
#
# A change that's only for speed must never alter a checksum. If one is meant to alter the sheet or the
# report, renew the checksums like this:
# 1. Run `stet build` before and after the change, and keep both programs.
# 2. For each, run `PROGRAM=FULL_PATH sh THIS_SCRIPT --renew` in an empty folder of its own. That
#    prints each new checksum, and keeps its sheet and report in a file.
# 3. Compare the two folders, and if all that differs was meant to, copy the new checksums below.
set -eu
mode=${1:-}

# Takes a seed, the kind of the exclusions, what their words begin with, and how many groups have
# them. The keywords' words begin with w, and a few are very common.
account() {
  awk -v seed="$1" -v kind="$2" -v start="$3" -v picky="$4" '
    function draw() { seed = seed * 16807 % 2147483647; return seed / 2147483647 }
    BEGIN {
      split("any-order phrase exact", kinds)
      print "campaign Plain"
      for (n = 0; n < 150; n++) {
        print "group G" n "\n  priority " n % 6
        for (k = 0; k < 20; k++) {
          line = "  " kinds[1 + k % 3]
          for (w = 0; w < 2 + k % 2; w++) line = line " w" int(200 ^ draw())
          print line
        }
        for (k = 0; n < picky && k < 3; k++) print "  exclude " kind " " start int(1 + 200 * draw())
      }
    }'
}

# Compiles the campaign on standard input, and checks the checksum of its sheet and report.
expect_checksum() {
  cat > campaign
  timeout 40 "$PROGRAM" campaign --out sheet.csv > report || { echo "ended with $?"; exit 1; }
  found=$(cat sheet.csv report | cksum)
  if [ "$mode" = --renew ]; then
    cat sheet.csv report > "account-${1% *}.txt"
    echo "'$1' becomes '$found'"
    return
  fi

  [ "$found" = "$1" ] || { echo "expected the checksum $1, got $found"; exit 1; }
}

account 1 any-order w 150 | expect_checksum '2832060403 2310113'
account 1 any-order junk 150 | expect_checksum '1114686288 2449410'

# Words that lead past more groups, another kind of exclusion, and some groups that have none.
account 5 any-order w 150 | expect_checksum '62980090 2472941'
account 1 phrase w 150 | expect_checksum '2689542742 2310320'
account 3 any-order w 147 | expect_checksum '641048826 2248138'
