# gather

Runs each lender's converter as a timed child process, and merges their lists into one availability file. A lender whose converter fails, times out or prints a malformed line keeps its last good list, marked stale with its age. Stale copies are shown, but never make an item easy to borrow.

## Running it
Build it with `stet release`, which writes out/main. Then give it a folder that has a lenders.json:

```sh
mkdir network
printf 'isbn:9780441172719\t3\n' > network/ash.tsv
cat > network/lenders.json <<'END'
{
  "easy_to_borrow_copies": 3,
  "timeout_seconds": 600,
  "max_output_bytes": 500000000,
  "lenders": {
    "ash": {"command": ["cat", "ash.tsv"]},
    "birch": {"command": ["./birch-convert", "export.mrc"], "timeout_seconds": 1800}
  }
}
END
out/main network
```

It writes network/out/availability.json, and prints the staff's report:

```text
Night of 2027-01-07: 1 fresh, 1 stale.
birch: its converter couldn't be started: no such file or folder.
  It has had no good run yet, so it has no items.
```

| Setting | Meaning |
|-|-|
| `easy_to_borrow_copies` | How many fresh copies, over all lenders, make an item easy to borrow |
| `timeout_seconds` | How long a converter may run. A lender may have its own |
| `max_output_bytes` | How much each converter may print. One that prints more is stopped |
| `max_running` | How many converters run at once. It's 8 if left out |
| `command` | A program and its arguments. It runs in the folder, with no shell, no input, and all of your rights |

| Exit code | Meaning |
|-|-|
| 0 | The file is published, and every lender is fresh |
| 1 | The file is published, and some lender is stale |
| 2 | The run couldn't start or couldn't save. Standard error says why |
| 3 | The file is published, but the report couldn't be written |

Any other code means that the run was killed, ran out of memory or met a bug, and may not have published.

## The line format
A converter prints a line for each item, and exits with 0. A line is the item's id, a tab, the number of copies (0 to 4294967295), and LF or CR LF, even on the last line. An id is visible ASCII with no spaces, is compared exactly, and appears once. Anything else is malformed, including a blank line.

## The availability file
```json
{
"night": "2027-01-07",
"easy_to_borrow_copies": 3,
"lenders": {
  "ash": {"status":"fresh","last_good_night":"2027-01-07","age_nights":0},
  "birch": {"status":"stale","last_good_night":null,"age_nights":null}
},
"items": {
  "isbn:9780441172719": {"copies":3,"fresh_copies":3,"easy_to_borrow":true,"lenders":[{"lender":"ash","copies":3,"status":"fresh"}]}
}
}
```

`copies` includes stale lenders' copies, and `fresh_copies` doesn't. A night lasts from noon to noon in the machine's time zone (or TZ's), and has its evening's date. Keep out/last-good.json, which holds the lists to fall back on.

Every lender's output is held in memory, and a good list can take over 30 times its size there, so choose `max_output_bytes` with that in mind. Ten million different items took about 15 seconds and 3.4 GB.

## What's proved
These hold for a whole night, whatever the config, the converters' outcomes and the last good lists are. src/rules.stet states them, and src/feed.stet states the line format apart from its parser.
- Every lender in the config is published once, and nobody else is.
- A lender is fresh exactly when its converter succeeded and all of its output is in the line format. Its list then has exactly those lines, and is saved with tonight's date. Otherwise it's stale, and its last good list and that list's night are saved unchanged. No other lender's outcome affects this.
- No list is saved for a lender that has left the config.
- A fresh lender has tonight's date and an age of 0. A stale one has the night of its last good run, and the number of nights since. The age is null if that night is after tonight, and both are null if it has had no good run.
- An item is published exactly when some lender has a copy. It shows each such lender once, with its copies and its status. It's easy to borrow exactly when the fresh copies reach the config's threshold.
- Nothing is published until the lists are saved. Exit codes 0, 1 and 3 come only after the file is published, and 0 and 1 say correctly whether every lender is fresh. A run that stops with an error before that exits with 2.

These are proved of single steps:
- A converter succeeds exactly when it's reported to have exited with 0, with all of its output read, and it stayed within the size limit. Each piece of output is added whole, or all of the output is discarded.
- Malformed output is refused with the number of its first wrong line.
- A local date and time belongs to the night that began at the latest noon.
- What is written to last-good.json reads back as the same lists. A file that can't be read is never taken as a missing one, and the converters start only once the lists are loaded.

The proofs start from the config as it was parsed, the local time, and what the system reports of each converter. They end at the values that go into availability.json, before those become text. They don't say that a run finishes, or that a list is complete: a converter that loses lines and still exits with 0 is believed.

## What's checked at run time
The program checks that no sum overflows, and that each converter starts and ends once. If one of those checks failed, the run would stop without publishing.

## What's only tested
- Reading the config, and which file is read or written.
- Starting the converters, giving each lender its own converter's output, the limits on time and number, stopping a runaway, and that one converter can't spoil another's run, even if it's slow to start or file descriptors run short.
- Finding the local time, in zones on both sides of UTC, and refusing a zone that is unknown.
- The text of availability.json, by reading it back, with quotes and backslashes in names and ids.
- The report, and refusing a damaged last-good.json.
- The whole command, by comparing it with a model over generated weeks. That has four lenders that come and go, four items, a changing threshold and a clock that may be set back.
- That a kill, a power cut, a failing disk or a second run leaves whole files and loses no good list.
