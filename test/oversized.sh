#!/bin/sh
# Checks that a list which is too large for the built program, $PROGRAM, costs only its own night.
set -eu
. "$(dirname "$0")/helpers.sh"

mkdir network
cat > network/lenders.json <<'END'
{
  "easy_to_borrow_copies": 1, "timeout_seconds": 300, "max_output_bytes": 100000000,
  "lenders": {"ash": {"command": ["cat", "ash.tsv"]}, "birch": {"command": ["sh", "birch.sh"]}}
}
END
printf '%s\n' "printf 'b\t1\n'" > network/birch.sh

ash_has_lines() {
  awk -v n="$1" 'BEGIN { for (i = 1; i <= n; i++) printf "%07d\t1\n", i }' > network/ash.tsv
}

with_data_limit() (ulimit -d "$1"; shift; exec "$@")

# Captures a run in this many KB of data, of this night.
gather_in() { capture with_data_limit "$1" "$PROGRAM" network --night "$2"; }

ash_has_lines 1
gather_in 256000 2027-03-01
if [ "$code" = 102 ]; then
  echo "the program needs over 256 MB of data on this machine just to start" > "$SKIP_FILE"
  exit 0
fi
expect_code 0
cp -R network/out first-night

ash_has_lines 1000000
gather_in 256000 2027-03-02
expect_code 102
cmp network/out/last-good.json first-night/last-good.json

ash_has_lines 1
gather_in 256000 2027-03-03
expect_code 0

# The rest of this script lets memory run out at each stage of a night in turn. It begins with
# enough to collect the converters' output, and raises the limit until the night is published.
enough_to_start=4000
while gather_in $enough_to_start 2027-03-03; [ "$code" != 0 ]; do
  enough_to_start=$((enough_to_start + 4000))
done

expect_lists_kept_until_published() {
  limit=$((enough_to_start + 20000))
  failures=0
  while
    rm -rf network/out
    cp -R first-night network/out
    gather_in $limit 2027-03-02
    ! grep -qsF '"night": "2027-03-02"' network/out/availability.json
  do
    expect_code 102
    cmp network/out/last-good.json first-night/last-good.json || {
      echo "with $1 in $limit KB, the lists weren't left as they were"
      exit 1
    }
    failures=$((failures + 1))
    limit=$((limit + 2000))
  done
  [ $failures -gt 0 ] || { echo "with $1, memory never ran out"; exit 1; }
}

ash_has_lines 200000
expect_lists_kept_until_published "many items"

# Each quote in an id takes twice the room in both files.
{ head -c 5000000 /dev/zero | tr '\0' '"'; printf '\t1\n'; } > network/ash.tsv
expect_lists_kept_until_published "one long id"

ash_has_lines 200000
echo "rm -r out" >> network/birch.sh
expect_lists_kept_until_published "a converter that removes out/"
