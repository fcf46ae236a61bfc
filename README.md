# gather

Runs each lender's converter as a timed child process, and merges their lists into one availability file. A lender whose converter fails, times out or prints a malformed line keeps its last good list, marked stale with its age. Stale copies are shown, but never make an item easy to borrow.

## Running it
Build it with `stet release`, which writes out/main. Then give it a folder that has a lenders.json:

```sh
mkdir network
printf 'isbn:9780441172719\t3\n' > network/ash.tsv
cat > network/lenders.json <<'END'
{
  "easy_to_borrow_copies": 3,
  "timeout_seconds": 600,
  "max_output_bytes": 500000000,
  "lenders": {
    "ash": {"command": ["cat", "ash.tsv"]},
    "birch": {"command": ["./birch-convert", "export.mrc"], "timeout_seconds": 1800}
  }
}
END
out/main network
```

It writes network/out/availability.json, and prints the staff's report:

```text
Night of 2027-01-07: 1 fresh, 1 stale.
birch: its converter couldn't be started: no such file or folder.
  It has had no good run yet, so it has no items.
```

| Setting | Meaning |
|-|-|
| `easy_to_borrow_copies` | How many fresh copies, over all lenders, make an item easy to borrow |
| `timeout_seconds` | How long a converter may run. A lender may have its own |
| `max_output_bytes` | How much a converter may print, so that a runaway can't use up the memory |
| `max_running` | How many converters run at once. It's 8 if left out |
| `command` | A program and its arguments. It runs in the folder, with no shell, no input, and all of your rights |

| Exit code | Meaning |
|-|-|
| 0 | The file is published, and every lender is fresh |
| 1 | The file is published, and some lender is stale |
| 2 | The run couldn't start or couldn't save. Standard error says why |
| 3 | The file is published, but the report couldn't be written |

## The line format
A converter prints a line for each item, and exits with 0. A line is the item's id, a tab, the number of copies (0 to 4294967295), and LF or CR LF, even on the last line. An id is visible ASCII with no spaces, is compared exactly, and appears once. Anything else is malformed, including a blank line.

## The availability file
```json
{
"night": "2027-01-07",
"easy_to_borrow_copies": 3,
"lenders": {
  "ash": {"status":"fresh","last_good_night":"2027-01-07","age_nights":0},
  "birch": {"status":"stale","last_good_night":null,"age_nights":null}
},
"items": {
  "isbn:9780441172719": {"copies":3,"fresh_copies":3,"easy_to_borrow":true,"lenders":[{"lender":"ash","copies":3,"status":"fresh"}]}
}
}
```

`copies` includes stale lenders' copies, and `fresh_copies` doesn't. A night lasts from noon to noon in the machine's time zone (or TZ's), and has its evening's date. Keep out/last-good.json, which holds the lists to fall back on. Ten million lines took about 7 seconds and 2 GB of memory.

## What's proved
These are proved of each step, for any input:
- Every lender in the config gets one outcome, and is then merged once, as fresh or as stale.
- Output is used only if its converter exited with 0 and all of it was read, its last line is finished, and every line parses. The fresh list then has exactly those lines.
- A stale lender has its own last good list, and that list and its night are passed on unchanged.
- An item shows each lender's copies, stale ones included, and is easy to borrow exactly when the fresh ones reach the threshold.
- A stale list's age is the number of nights from its last good run to tonight, unless that run is dated later than tonight.

## What's only tested
- What counts as a well-formed line, and that good output is accepted.
- Collecting each converter's output, the limits on time, size and number, and that one converter can't spoil another's run.
- Which night it is, the report, and reading and writing the files.
- That the steps fit together, by comparing the whole command with a model over generated weeks.
- That a kill, a power cut, a failing disk or a second run leaves whole files and loses no good list.
