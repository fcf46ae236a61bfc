#!/bin/sh
# Checks the whole report of the built program, $PROGRAM, on the ways that real converters go wrong.
set -eu
. "$(dirname "$0")/helpers.sh"

# Standard error is left out, since the runtime may have its own note on a process that it killed.
expect_report() { printf '%s\n' "$1" | diff - report; }

no_items="  It has had no good run yet, so it has no items."

# Ash prints just as much as it may, and birch one byte more.
mkdir -p endings/out
cat > endings/lenders.json <<'JSON'
{
  "easy_to_borrow_copies": 2, "timeout_seconds": 60, "max_output_bytes": 8,
  "lenders": {
    "ash": {"command": ["printf", "dune\t10\n"]},
    "birch": {"command": ["printf", "dune\t100\n"]},
    "cedar": {
      "command": ["sh", "-c", "printf 'kim\t9\n'; echo waiting for the catalog >&2; exec sleep 30"],
      "timeout_seconds": 1
    },
    "elm": {"command": ["sh", "-c", "printf 'kim\t9\n'; kill -9 $$"]},
    "oak": {"command": ["./missing"]}
  }
}
JSON
echo '{"lenders": {"cedar": {"night": "2027-02-27", "holdings": {"kim": 1}}}}' > endings/out/last-good.json
expect_exit 1 endings --night 2027-03-02
expect_report "Night of 2027-03-02: 1 fresh, 4 stale.
birch: its converter printed more than max_output_bytes.
$no_items
cedar: its converter timed out after 1s.
  It said: waiting for the catalog
  Kept its list of 2027-02-27, 3 nights old.
elm: its converter was killed by signal 9.
$no_items
oak: its converter couldn't be started: no such file or folder.
$no_items"

# Ash only warns, birch leaves a process behind, and the others' last words can't be quoted whole.
mkdir warnings
cat > warnings/lenders.json <<'JSON'
{
  "easy_to_borrow_copies": 2, "timeout_seconds": 60, "max_output_bytes": 10000,
  "lenders": {
    "ash": {"command": ["sh", "-c", "echo only a warning >&2; printf 'dune\t1\n'"]},
    "birch": {"command": ["sh", "-c", "printf 'dune\t1\n'; sleep 30 &"]},
    "cedar": {"command": ["sh", "-c", "printf 'first line\ncut off%0300d\n\n' 7 >&2; exit 1"]},
    "elm": {"command": ["sh", "-c", "printf 'no\u0007export\n' >&2; exit 2"]}
  }
}
JSON
expect_exit 1 warnings --night 2027-03-02
expect_report "Night of 2027-03-02: 1 fresh, 3 stale.
birch: its converter left a process running, so its output may be incomplete.
$no_items
cedar: its converter exited with code 1.
  It said: $(printf %0300d 7)
$no_items
elm: its converter exited with code 2.
  It said: no�export
$no_items"
