#!/bin/sh
# Runs the built program, $PROGRAM, on accounts of an ordinary size: 150 groups in six priorities,
# each with 20 keywords and three exclusions. A search can be accepted by most of them at once.
set -eu

# Takes a seed, the kind of the exclusions, what their words begin with, and how many groups have
# them. The keywords' words begin with w, and a few are very common.
account() {
  awk -v seed="$1" -v kind="$2" -v start="$3" -v picky="$4" '
    function draw() { seed = seed * 16807 % 2147483647; return seed / 2147483647 }
    BEGIN {
      split("any-order phrase exact", kinds)
      print "campaign Plain"
      for (n = 0; n < 150; n++) {
        print "group G" n "\n  priority " n % 6
        for (k = 0; k < 20; k++) {
          line = "  " kinds[1 + k % 3]
          for (w = 0; w < 2 + k % 2; w++) line = line " w" int(200 ^ draw())
          print line
        }
        for (k = 0; n < picky && k < 3; k++) print "  exclude " kind " " start int(1 + 200 * draw())
      }
    }'
}

# Compiles the campaign on standard input. The checksum is of the sheet and the report that it gets
# when every question is answered from scratch, which takes minutes.
expect_checksum() {
  cat > campaign
  timeout 40 "$PROGRAM" campaign --out sheet.csv > report || { echo "ended with $?"; exit 1; }
  found=$(cat sheet.csv report | cksum)
  [ "$found" = "$1" ] || { echo "expected the checksum $1, got $found"; exit 1; }
}

account 1 any-order w 150 | expect_checksum '2832060403 2310113'
account 1 any-order junk 150 | expect_checksum '1114686288 2449410'

# Words that lead past more groups, another kind of exclusion, and some groups that have none.
account 5 any-order w 150 | expect_checksum '62980090 2472941'
account 1 phrase w 150 | expect_checksum '2689542742 2310320'
account 3 any-order w 147 | expect_checksum '641048826 2248138'
