# gather

Runs each lender's converter as a timed child process, and merges their lists into one availability file. A lender whose converter fails, times out, prints a malformed line or loses over half of its lines keeps its last good list, marked stale with its age. Stale copies are shown, but never make an item easy to borrow.

## Running it
Build it with `stet release`, which writes out/main. Then give it a folder that has a lenders.json:

```sh
mkdir network
printf 'isbn:9780441172719\t3\n' > network/ash.tsv
cat > network/lenders.json <<'END'
{
  "easy_to_borrow_copies": 3,
  "timeout_seconds": 600,
  "max_output_bytes": 50000000,
  "lenders": {
    "ash": {"command": ["cat", "ash.tsv"]},
    "birch": {"command": ["./birch-convert", "export.mrc"], "timeout_seconds": 1800}
  }
}
END
out/main network
```

It writes network/out/availability.json, and prints the staff's report:

```text
Night of 2027-01-07: 1 fresh, 1 stale.
birch: its converter couldn't be started: no such file or folder.
  It has had no good run yet, so it has no items.
```

| Option | Meaning |
|-|-|
| `--accept NAME` | Uses this lender's list on this run, however many lines it has lost. It excuses no other failure, and may be repeated. A name that isn't in the config stops the run |
| `--night YYYY-MM-DD` | Takes this date as tonight, whatever the clock says. Anything but a real date in that form stops the run |

| Setting | Meaning |
|-|-|
| `easy_to_borrow_copies` | How many fresh copies, over all lenders, make an item easy to borrow |
| `timeout_seconds` | How long a converter may run. A lender may have its own |
| `max_output_bytes` | How much each converter may print. One that prints more is stopped |
| `max_running` | How many converters run at once. It's 8 if left out. Fewer run if the system is short of processes or file descriptors |
| `command` | A program and its arguments. It runs in the folder, with no shell, no input, and all of your rights |

| Exit code | Meaning |
|-|-|
| 0 | The file is published, and every lender is fresh |
| 1 | The file is published, and some lender is stale |
| 2 | The run couldn't start or couldn't save. Standard error says why |
| 3 | The file is published, but the report couldn't be written |

Any other code means that the run was killed, ran out of memory or met a bug, and may not have published.

## The line format
A converter prints a line for each item, and exits with 0. A line is the item's id, a tab, the number of copies (0 to 4294967295), and LF or CR LF, even on the last line. An id is visible ASCII with no spaces, is compared exactly, and appears once. Anything else is malformed, including a blank line.

## A list that collapses
A converter that loses its export may still exit with 0, as `cat ash.tsv | sort` does. So a list with fewer than half as many lines as the lender's last good list is held back, and the lender is stale:

```text
ash: its converter's line count fell from 40000 to 3000.
  Kept its list of 2027-01-06, 1 night old.
  If the drop is real, run again with --accept and this lender's name.
```

It's held back every night until it recovers or staff accept it. Lines with 0 copies count, in both lists. A lender with no last good list, or an empty one, is never held back.

A list that loses half of its lines or fewer is still believed, even if it does so night after night.

## The availability file
```json
{
"night": "2027-01-07",
"easy_to_borrow_copies": 3,
"lenders": {
  "ash": {"status":"fresh","last_good_night":"2027-01-07","age_nights":0},
  "birch": {"status":"stale","last_good_night":null,"age_nights":null}
},
"items": {
  "isbn:9780441172719": {"copies":3,"fresh_copies":3,"easy_to_borrow":true,"lenders":[{"lender":"ash","copies":3,"status":"fresh"}]}
}
}
```

`copies` includes stale lenders' copies, and `fresh_copies` doesn't. A night lasts from noon to noon in the machine's time zone (or TZ's), and has its evening's date. A run that is scheduled near noon could count a night twice or not at all, so give it `--night`.

Keep out/last-good.json, which holds the lists to fall back on. A lender that is removed from the config, or renamed, loses its list at the next run, even if it was only left out for a night.

`max_output_bytes` is the only limit on size, and it limits each converter, not the run. Every lender's output is held in memory, where a good list can take over 30 times its size. One 49 MB list of short ids, which the sample's limit allows, took 1.6 GB, and one of four-character ids took 2 GB. Ten million different items took about 15 seconds and 3.4 GB.

## What's proved
These hold for a whole night, whatever the config, the options, the converters' outcomes and the last good lists are. src/rules.stet states them, and src/feed.stet states the line format apart from its parser.
- Every lender in the config is published once, and nobody else is.
- A lender is fresh exactly when its converter succeeded, all of its output is in the line format, and it's accepted or has at least half the lines of any last good list. Its list then has exactly those lines, and is saved with tonight's date. Otherwise it's stale, and its last good list and that list's night are saved unchanged. No other lender's outcome affects this.
- Unless staff accept it, a list with fewer than half the lines of the last good one never replaces it, and all that is published of that lender comes from the last good one.
- Accepting a lender changes nothing for another, and never lets failed or malformed output in. No converter starts if an accepted name isn't in the config.
- Tonight is the date that `--night` gives, if there is one.
- No list is saved for a lender that has left the config.
- A fresh lender has tonight's date and an age of 0. A stale one has the night of its last good run, and the number of nights since. The age is null if that night is after tonight, and both are null if it has had no good run.
- An item is published exactly when some lender has a copy. It shows each such lender once, with its copies and its status. It's easy to borrow exactly when the fresh copies reach the config's threshold.
- Nothing is published until the lists are saved. Exit codes 0, 1 and 3 come only after the file is published, and 0 and 1 say correctly whether every lender is fresh. A run that stops with an error before that exits with 2.

These are proved of single steps:
- A converter succeeds exactly when it's reported to have exited with 0, with all of its output read, and it stayed within the size limit. Each piece of output is added whole, or all of the output is discarded.
- Malformed output is refused with the number of its first wrong line.
- A local date and time belongs to the night that began at the latest noon.
- What is written to last-good.json reads back as the same lists. A file that can't be read is never taken as a missing one, and the converters start only once the lists are loaded.

The proofs start from the config and the options as they were parsed, the local time, and what the system reports of each converter. They end at the values that go into availability.json, before those become text. They don't say that a run finishes, or that a list is complete: a converter that loses up to half of its lines and still exits with 0 is believed.

## What's checked at run time
The program checks that no sum overflows, and that each converter starts and ends once. If one of those checks failed, the run would stop without publishing.

## What's only tested
- Reading the config and the options, passing the options on from main, and which file is read or written.
- Starting the converters, giving each lender its own converter's output, the limits on time and number, stopping a runaway, and that one converter can't spoil another's run, even if it's slow to start or file descriptors or processes run short. The shortage of processes is simulated.
- Finding the local time, in zones on both sides of UTC, and refusing a zone that is unknown.
- The text of availability.json, by reading it back, with quotes and backslashes in names and ids.
- The report, and refusing a damaged last-good.json.
- The whole command, by comparing it with a model over generated weeks. That has four lenders that come and go, four items, lists that grow and shrink, drops that may be accepted, a changing threshold and a clock that may be set back.
- That raw output and old lists are freed before the merge, by comparing the peak memory of real runs.
- That a kill, a power cut, a failing disk or a second run leaves whole files and loses no good list.
