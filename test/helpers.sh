# What the scripts in this folder share. With no #! line, it isn't run as one of them.

# Prints a list of numbered words: `list brand 2` gives `list brand = brand1, brand2`.
list() { echo "list $1 = $(seq -f "$1%g" -s ', ' "$2")"; }

# Prints a campaign of exactly 5,000,000 combinations: 10,000 entries in its lists, and 4,990,000
# keywords. An argument adds that many entries.
largest_campaign() {
  echo 'campaign Largest'
  list brand 100; list colour 100; list kind 499; list spare $((9301 + ${1:-0}))
  printf 'group All\n  exact {brand} {colour} {kind}\n'
}
