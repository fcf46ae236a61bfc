#!/bin/sh
# Runs the built program, $PROGRAM, with real converters. It starts in an empty folder.
set -eu
. "$(dirname "$0")/helpers.sh"

expect_text() {
  grep -qF -- "$2" "$1" || { echo "expected '$2' in $1, but got: $(cat "$1")"; exit 1; }
}

# Replaces birch's converter with a script of this line.
birch_runs() {
  printf '#!/bin/sh\n%s\n' "$1" > network/birch
  chmod +x network/birch
}

mkdir network
printf 'dune\t2\n' > network/ash.tsv
cat > network/lenders.json <<'END'
{
  "easy_to_borrow_copies": 3, "timeout_seconds": 60, "max_output_bytes": 1000000,
  "lenders": {
    "ash": {"command": ["cat", "ash.tsv"]},
    "birch": {"command": ["./birch"], "timeout_seconds": 5}
  }
}
END

birch_runs 'printf "dune\t1\n"'
expect_exit 0 network
expect_text network/out/availability.json '"dune": {"copies":3,"fresh_copies":3,"easy_to_borrow":true'

birch_runs 'printf "dune\t9\n"; exit 3'
expect_exit 1 network
expect_text network/out/availability.json '"dune": {"copies":3,"fresh_copies":2,"easy_to_borrow":false'

# Each of these prints a good line first, which must never replace birch's last good list.
expect_stale() {
  birch_runs "printf 'dune\t9\n'; $1"
  expect_exit 1 network
  expect_text report "birch: its converter $2"
  expect_text network/out/availability.json '"dune": {"copies":3,"fresh_copies":2,'
}

expect_gone() {
  if kill -0 "$(cat network/pid)" 2> /dev/null; then echo "a process was left running"; exit 1; fi
}

expect_stale 'kill -9 $$' 'was killed by signal 9'
expect_stale 'printf "emma\t1"' 'printed malformed output: line 2 has no line ending'
expect_stale 'yes' 'printed more than max_output_bytes'
expect_stale 'seq 500000 >&2; exit 1' 'exited with code 1'
expect_text report 'It said: 500000'
expect_stale 'trap "" TERM; sleep 100 & echo $! > pid; wait' 'timed out after 5s'
expect_gone
expect_stale 'trap "exit 0" TERM; yes >&2 & wait' 'timed out after 5s'
expect_stale 'kill 0' 'was killed by signal 15'  # This reaches only its own process group.
expect_stale 'sleep 100 & echo $! > pid' 'left a process running'
expect_gone

chmod -x network/birch
expect_exit 1 network
expect_text report "birch: its converter couldn't be started"

# A converter that reads its input finds it empty, and the lender is fresh again.
birch_runs 'cat; printf "dune\t9\n"'
expect_exit 0 network
expect_text network/out/availability.json '"dune": {"copies":11,"fresh_copies":11,'

# A helper that ends just after its script, as a filter on the output does, isn't cut off.
birch_runs '(sleep 0.1; printf "dune\t20\n") &'
expect_exit 0 network
expect_text network/out/availability.json '"dune": {"copies":22,"fresh_copies":22,'

# If there aren't the file descriptors for max_running converters, the rest wait their turn.
{
  printf '{"easy_to_borrow_copies": 3, "timeout_seconds": 60, "max_output_bytes": 1000,'
  printf '"max_running": 40, "lenders": {'
  for n in $(seq 39); do printf '"lender-%s": {"command": ["sleep", "0.5"]},' "$n"; done
  printf '"ash": {"command": ["cat", "ash.tsv"]}}}'
} > network/lenders.json
(ulimit -n 100; expect_exit 0 network)
