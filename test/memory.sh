#!/bin/sh
# Checks that the built program, $PROGRAM, frees raw output and old lists before the merge.
#
# Each run here takes the most memory during the merge, and merges the same list. So they peak at
# about the same height, unless one still holds something else. They are compared with each other,
# since a fixed limit would depend on the machine.
set -eu

if ! /usr/bin/time -f %M true 2> /dev/null; then
  echo "this machine has no GNU time" > "$SKIP_FILE"
  exit 0
fi

mkdir network
cat > network/lenders.json <<'END'
{
  "easy_to_borrow_copies": 1, "timeout_seconds": 300, "max_output_bytes": 100000000,
  "lenders": {"ash": {"command": ["cat", "ash.tsv"]}}
}
END

# Leading zeros make the output larger, and leave the list as it was.
pad_copies_to() {
  awk -v copies="$(printf "%0$1d" 1)" \
    'BEGIN { for (i = 1; i <= 200000; i++) printf "%0100d\t%s\n", i, copies }' > network/ash.tsv
}

peak_kb() {
  /usr/bin/time -f %M -o peak "$PROGRAM" network --night 2027-01-07 "$@" > report
  cat peak
}

# A run peaks up to 5% above the baseline, or over 20% above if it holds on to either.
expect_freed() {
  peak=$(shift; peak_kb "$@")
  [ "$peak" -le $((baseline * 114 / 100)) ] || {
    echo "with $1, peak memory rose from $baseline KB to $peak KB"
    exit 1
  }
}

pad_copies_to 1
baseline=$(peak_kb)
expect_freed "old lists"
expect_freed "lists that a rerun carries over" --retry

rm network/out/last-good.json
pad_copies_to 150
expect_freed "more raw output"
