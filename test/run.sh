#!/bin/sh
# Runs the built program, $PROGRAM, with real converters. It starts in an empty folder.
set -eu

expect_text() {
  grep -qF -- "$2" "$1" || { echo "expected '$2' in $1, but got: $(cat "$1")"; exit 1; }
}

gather_exits_with() {
  code=0
  "$PROGRAM" network > report || code=$?
  [ "$code" = "$1" ] || { echo "expected exit code $1, but got $code: $(cat report)"; exit 1; }
}

# Replaces birch's converter with a script of this line.
birch_runs() {
  printf '#!/bin/sh\n%s\n' "$1" > network/birch
  chmod +x network/birch
}

mkdir network
printf 'dune\t2\n' > network/ash.tsv
cat > network/lenders.json <<'END'
{
  "easy_to_borrow_copies": 3, "timeout_seconds": 60, "max_output_bytes": 1000000,
  "lenders": {
    "ash": {"command": ["cat", "ash.tsv"]},
    "birch": {"command": ["./birch"], "timeout_seconds": 5}
  }
}
END

birch_runs 'printf "dune\t1\n"'
gather_exits_with 0
expect_text network/out/availability.json '"dune": {"copies":3,"fresh_copies":3,"easy_to_borrow":true'

birch_runs 'printf "dune\t9\n"; exit 3'
gather_exits_with 1
expect_text network/out/availability.json '"dune": {"copies":3,"fresh_copies":2,"easy_to_borrow":false'
