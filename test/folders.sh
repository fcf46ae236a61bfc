#!/bin/sh
# Runs the built program, $PROGRAM, with converters that remove or replace its folders.
set -eu
. "$(dirname "$0")/helpers.sh"

# Makes a folder whose lenders each run the script of their name.
make_network() {
  folder=$1
  shift
  mkdir "$folder"
  entries=$(for name; do printf '"%s": {"command": ["sh", "%s.sh"]},' "$name" "$name"; done)
  printf '{"easy_to_borrow_copies": 2, "timeout_seconds": 60, "max_output_bytes": 10000,
    "lenders": {%s}}' "${entries%,}" > "$folder/lenders.json"
  for name; do printf '%s\n' "printf '$name-book\t1\n'" > "$folder/$name.sh"; done
}

# Birch uses out as a scratch folder, on a night when cedar needs its last good list.
make_network scratch ash birch cedar
expect_exit 0 scratch --night 2027-03-01
expect_printed "Night of 2027-03-01: 3 fresh, 0 stale."
printf '%s\n' "mkdir -p out; printf 'b\t1\n' > out/list; cat out/list; rm -r out" > scratch/birch.sh
echo "exit 3" > scratch/cedar.sh
cedar="cedar: its converter exited with code 3.
  Kept its list of 2027-03-01, 1 night old."
expect_exit 1 scratch --night 2027-03-02
expect_printed "Night of 2027-03-02: 2 fresh, 1 stale.
$cedar"
grep -qF '"cedar-book": {"copies":1,"fresh_copies":0,' scratch/out/availability.json
expect_exit 1 scratch --night 2027-03-02 --only birch
expect_printed "Night of 2027-03-02: 2 fresh, 1 stale.
Ran only: birch.
$cedar"

# Birch spoils the saved lists, on a night when cedar needs its own.
make_network spoiled ash birch cedar
expect_exit 0 spoiled --night 2027-03-01
echo "echo junk > out/last-good.json" >> spoiled/birch.sh
echo "exit 3" > spoiled/cedar.sh
expect_exit 1 spoiled --night 2027-03-02
expect_printed "Night of 2027-03-02: 2 fresh, 1 stale.
$cedar"
for name in ash birch cedar; do grep -qF "\"$name-book\":1" spoiled/out/last-good.json; done
expect_exit 1 spoiled --night 2027-03-02 --retry --retry
expect_printed "Night of 2027-03-02: 2 fresh, 1 stale.
Ran only: cedar.
$cedar"

# Ash copies other lists over its own, before anything has been published.
make_network copied ash
mkdir copied/out
echo '{"lenders": {"ash": {"night": "2027-03-01", "holdings": {"a": 1}}}}' > copied/out/last-good.json
echo '{"lenders": {"zed": {"night": "2027-02-28", "holdings": {"ulysses": 4}}}}' > copied/other.json
echo "cp other.json out/last-good.json" >> copied/ash.sh
expect_exit 2 copied --night 2027-03-02
expect_printed 'gather: "copied/out/last-good.json" was replaced during the run, so nothing was written there'
cmp copied/other.json copied/out/last-good.json
[ "$(ls -A copied/out)" = last-good.json ]

# In a new folder, network leads to ash's folder, whose converter runs the first argument. Its out/
# is a link. Zed's folder is beside it, and each has had a run. The second is what gets replaced.
expect_replaced() (
  cd "$(mktemp -d ./replaced.XXXXXX)"
  for name in ash zed; do
    make_network $name $name
    mkdir $name-out
    ln -s ../$name-out $name/out
    expect_exit 0 $name --night 2027-03-01
    expect_printed "Night of 2027-03-01: 1 fresh, 0 stale."
  done
  ln -s ash network
  echo "cd -P ..; $1; cat ash-out/* zed-out/* > before" >> ash/ash.sh
  expect_exit 2 network --night 2027-03-02
  expect_printed "gather: \"$2\" was replaced during the run, so nothing was written there"
  cat ash-out/* zed-out/* | cmp - before
)

expect_replaced 'ln -sfn zed network' network
expect_replaced 'mv ash old; mv zed ash' network
expect_replaced 'ln -sfn ../zed-out ash/out' network/out
expect_replaced 'mv ash-out old; mv zed-out ash-out; mv old zed-out' network/out
expect_replaced 'cp zed-out/* ash-out' network/out/last-good.json

# The next night's run tries to get in, once the first's converter has made out/ anew.
make_network remade ash
cat >> remade/ash.sh <<'END'
[ ! -e second ] || exit 0
rm -rf out; mkdir out
"$PROGRAM" . --night 2027-03-02 > second 2>&1
echo "exit $?" >> second
END
expect_exit 0 remade --night 2027-03-01
expect_printed "Night of 2027-03-01: 1 fresh, 0 stale."
printf 'gather: another gather is using ./out\nexit 2\n' | diff - remade/second
