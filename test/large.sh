#!/bin/sh
# Gathers a million lines with the built program, $PROGRAM, falls back on half of them, reruns
# that half, and then lets the other half expire.
set -eu
. "$(dirname "$0")/helpers.sh"

lenders=${LENDERS:-20}
items=${ITEMS:-50000}

mkdir network
awk -v n="$items" 'BEGIN { for (i = 1; i <= n; i++) printf "isbn:978%010d\t1\n", i }' > network/all.tsv
{
  printf '{"easy_to_borrow_copies": %s, "timeout_seconds": 300,' "$lenders"
  printf '"max_output_bytes": 1000000000, "max_stale_nights": 7, "lenders": {'
  for n in $(seq "$lenders"); do
    [ "$n" = 1 ] || printf ','
    printf '"lender-%s": {"command": ["cat", "half-%s.tsv"]}' "$n" $((n % 2))
  done
  printf '}}'
} > network/lenders.json
ln network/all.tsv network/half-0.tsv
ln network/all.tsv network/half-1.tsv

expect_every_item() {
  found=$(grep -cF "{\"copies\":$lenders,$1," network/out/availability.json)
  [ "$found" = "$items" ] || { echo "expected $items items with $1, but got $found"; exit 1; }
}

expect_exit 0 network --night 2027-01-07
expect_every_item "\"fresh_copies\":$lenders,\"easy_to_borrow\":true"

rm network/half-1.tsv
expect_exit 1 network --night 2027-01-07
expect_every_item "\"fresh_copies\":$((lenders / 2)),\"easy_to_borrow\":false"

# The missing export comes back with just under half of its lines, which have to be held back.
head -n $(((items - 1) / 2)) network/all.tsv > network/half-1.tsv
expect_exit 1 network --night 2027-01-07
grep -qxF "lender-1: its converter's line count fell from $items to $(((items - 1) / 2))." report
expect_every_item "\"fresh_copies\":$((lenders / 2)),\"easy_to_borrow\":false"

# That export is repaired once the other has gone, so only a rerun can make everyone fresh.
mv network/half-0.tsv network/half-1.tsv
expect_exit 0 network --night 2027-01-07 --retry
expect_every_item "\"fresh_copies\":$lenders,\"easy_to_borrow\":true"

# The export that has gone stays away for one night too many.
expect_exit 1 network --night 2027-01-15
[ "$(grep -cF "8 nights old, has expired" report)" = $((lenders / 2)) ]
left=$((lenders - lenders / 2))
[ "$(grep -cF "{\"copies\":$left,\"fresh_copies\":$left," network/out/availability.json)" = "$items" ]
