# gather

Runs each lender's converter as a timed child process, and merges their lists into one availability file. A lender whose converter fails, times out, prints a malformed line or loses over half of its lines keeps its last good list, marked stale with its age. Stale copies never make an item easy to borrow, and are shown until their list expires.

## Running it
Build it with `stet release`, which writes out/main. Then give it a folder that has a lenders.json:

```sh
mkdir network
printf 'isbn:9780441172719\t3\n' > network/ash.tsv
cat > network/lenders.json <<'END'
{
  "easy_to_borrow_copies": 3,
  "timeout_seconds": 600,
  "max_output_bytes": 50000000,
  "lenders": {
    "ash": {"command": ["cat", "ash.tsv"]},
    "birch": {"command": ["./birch-convert", "export.mrc"], "timeout_seconds": 1800}
  }
}
END
out/main network
```

It writes network/out/availability.json, and prints the staff's report:

```text
Night of 2027-01-07: 1 fresh, 1 stale.
birch: its converter couldn't be started: no such file or folder.
  It has had no good run yet, so it has no items.
```

| Option | Meaning |
|-|-|
| `--only NAME` | Reruns this lender, fresh or stale. It may be repeated. A name that isn't in the config stops the run |
| `--retry` | Reruns every lender that isn't fresh |
| `--accept NAME` | Uses this lender's list on this run, however many lines it has lost. In a rerun it also chooses the lender. It excuses no other failure, and may be repeated. A name that isn't in the config stops the run |
| `--night YYYY-MM-DD` | Takes this date as tonight, whatever the clock says. Anything but a real date in that form stops the run |

| Setting | Meaning |
|-|-|
| `easy_to_borrow_copies` | How many fresh copies, over all lenders, make an item easy to borrow |
| `timeout_seconds` | How long a converter may run. A lender may have its own |
| `max_output_bytes` | How much each converter may print. One that prints more is stopped |
| `max_running` | How many converters run at once. It's 8 if left out. Fewer run if the system is short of processes or file descriptors |
| `max_stale_nights` | How many nights old a stale list may be and still be shown: a whole number, 0 or more. If it's left out, nothing expires |
| `command` | A program and its arguments. It runs in the folder, with no shell, no input, and all of your rights |

| Exit code | Meaning |
|-|-|
| 0 | The file is published, and every lender is fresh |
| 1 | The file is published, and some lender is stale |
| 2 | The run couldn't start or couldn't save. Standard error says why |
| 3 | The file is published, but the report couldn't be written |

Any other code means that the run was killed, ran out of memory or met a bug, and may not have published.

## The line format
A converter prints a line for each item, and exits with 0. A line is the item's id, a tab, the number of copies (0 to 4294967295), and LF or CR LF, even on the last line. An id is visible ASCII with no spaces, is compared exactly, and appears once. Anything else is malformed, including a blank line.

## A list that collapses
A converter that loses its export may still exit with 0, as `cat ash.tsv | sort` does. So a list with fewer than half as many lines as the lender's last good list is held back, and the lender is stale:

```text
ash: its converter's line count fell from 40000 to 3000.
  Kept its list of 2027-01-06, 1 night old.
  If the drop is real, run again with --retry --accept and this lender's name.
```

It's held back every night until it recovers or staff accept it. Lines with 0 copies count, in both lists. A lender with no last good list, or an empty one, is never held back.

A list that loses half of its lines or fewer is still believed, even if it does so night after night.

## A list that expires
A stale list whose age is more than `max_stale_nights` has expired. None of its copies is listed or counted, and an item that nobody else has is left out. The lender is still in the availability file as stale, with its last good night and its age. With a setting of 7:

```text
ash: its converter exited with code 3.
  Kept its list of 2027-02-22, 7 nights old.
birch: its converter exited with code 4.
  Its list of 2027-02-21, 8 nights old, has expired, so it has no items.
```

A list that is dated after tonight hasn't expired. The lender is run as usual, and its next good run makes it fresh.

An expired list stays in out/last-good.json. So it's shown again if the setting is raised or removed, and output with fewer than half its lines is still held back until staff accept it.

## A morning's repair
A run with `--only` or `--retry` is a rerun, and starts only the converters that they and `--accept` choose. Any other is a full run, and starts them all. Say that last night's full run reported this:

```text
Night of 2027-03-01: 1 fresh, 3 stale.
ash: its converter's line count fell from 5 to 2.
  Kept its list of 2027-02-27, 2 nights old.
  If the drop is real, run again with --retry --accept and this lender's name.
cedar: its converter exited with code 3.
  It said: catalog is locked
  Kept its list of 2027-02-28, 1 night old.
elm: its converter printed malformed output: line 1 isn't an item, a tab and a number of copies.
  It has had no good run yet, so it has no items.
```

Staff repair elm's converter, and run it alone. Birch stays fresh, even if its export has gone by now. The report and the exit code still cover every lender:

```text
$ out/main network --only elm
Night of 2027-03-01: 2 fresh, 2 stale.
Ran only: elm.
ash: its converter's line count fell from 5 to 2.
  Kept its list of 2027-02-27, 2 nights old.
  If the drop is real, run again with --retry --accept and this lender's name.
cedar: its converter exited with code 3.
  It said: catalog is locked
  Kept its list of 2027-02-28, 1 night old.
```

Then cedar's catalog is unlocked, and ash confirms its drop. But it's now past noon, and a rerun never starts a night, so they have to name the one that they are repairing:

```text
$ out/main network --retry --accept ash
gather: tonight is 2027-03-02, but the latest run was for 2027-03-01. Do a full run to start tonight, or name that run's night with --night 2027-03-01
$ out/main network --retry --accept ash --night 2027-03-01
Night of 2027-03-01: 4 fresh, 0 stale.
Ran only: ash, cedar.
```

- A chosen lender is judged against its last good list, even tonight's. If it was fresh and now fails, it's stale, with an age of 0.
- The config is read anew. A changed threshold applies to every item, and a changed `max_stale_nights` to every lender. A removed lender goes, with its list. A changed command or limit matters when that lender is next run. A new lender is stale until it's run, and `--retry` chooses it.
- A rerun publishes the whole file even if it chooses nobody, and then says `Ran no converters.` So it also publishes a run that was killed after saving its lists.
- A folder last written by a version without reruns needs a full run first, which uses its lists as before. That version can't read last-good.json afterwards, unless its `latest_run` is removed.

## The availability file
```json
{
"night": "2027-01-07",
"easy_to_borrow_copies": 3,
"lenders": {
  "ash": {"status":"fresh","last_good_night":"2027-01-07","age_nights":0},
  "birch": {"status":"stale","last_good_night":null,"age_nights":null}
},
"items": {
  "isbn:9780441172719": {"copies":3,"fresh_copies":3,"easy_to_borrow":true,"lenders":[{"lender":"ash","copies":3,"status":"fresh"}]}
}
}
```

`copies` includes stale lenders' copies, and `fresh_copies` doesn't. A night lasts from noon to noon in the machine's time zone (or TZ's), and has its evening's date. A run that is scheduled near noon could count a night twice or not at all, so give it `--night`.

Keep out/last-good.json, which holds the lists to fall back on, and the latest run's night, statuses and "It said" lines. A lender that is removed from the config, or renamed, loses its list at the next run, even if it was only left out for a night.

`max_output_bytes` is the only limit on size, and it limits each converter, not the run. Every lender's output is held in memory, where a good list can take over 30 times its size. One 49 MB list of short ids, which the sample's limit allows, took 1.6 GB, and one of four-character ids took 2 GB. Ten million different items took about 15 seconds and 3.4 GB.

## What's proved
These hold for a whole run, whatever the config, the options, the converters' outcomes and the saved file are. src/rules.stet states them, and src/feed.stet states the line format apart from its parser.
- Every lender in the config is published once, and nobody else is.
- A full run chooses every lender, and a rerun just those that `--only` or `--accept` names, and with `--retry` those that aren't fresh. Only a chosen lender's converter is started.
- A rerun starts no converter, and writes neither file, unless the latest run was tonight.
- A chosen lender is fresh exactly when its converter succeeded, all of its output is in the line format, and it's accepted or has at least half the lines of any last good list. Its list then has exactly those lines, and is saved with tonight's date. Otherwise it's stale, and its last good list and that list's night are saved unchanged. No other lender's outcome affects this.
- A lender that isn't chosen keeps its saved list, and has the status, age and copies that the run before gave it, except that expiry follows the setting as it is now. It's fresh exactly when a run tonight left it fresh, with tonight's list.
- Each run's night, and every lender's status, go into the same save as its lists.
- Unless staff accept it, a list with fewer than half the lines of the last good one never replaces it, and all that is published of that lender comes from the last good one.
- Accepting a lender changes nothing for another, and never lets failed or malformed output in. No converter starts if `--accept` or `--only` gives a name that isn't in the config.
- Tonight is the date that `--night` gives, if there is one.
- No list is saved for a lender that has left the config.
- A fresh lender has tonight's date and an age of 0. A stale one has the night of its last good run, and the number of nights since. The age is null if that night is after tonight, and both are null if it has had no good run.
- No copy is listed or counted from a list that is older than `max_stale_nights`. Every other stale list is shown whole.
- Expiry changes no lender's status, night or age, nothing that is saved, and no copy of a lender whose own list hasn't expired. Nor does it change an item's fresh copies, or whether it's easy to borrow.
- An item is published exactly when some lender has a copy in a list that hasn't expired. It shows each such lender once, with its copies and its status. It's easy to borrow exactly when the fresh copies reach the config's threshold.
- Nothing is published until the lists are saved. Exit codes 0, 1 and 3 come only after the file is published, and 0 and 1 say correctly whether every lender is fresh. A run that stops with an error before that exits with 2.

These are proved of single steps:
- A converter succeeds exactly when it's reported to have exited with 0, with all of its output read, and it stayed within the size limit. Each piece of output is added whole, or all of the output is discarded.
- Malformed output is refused with the number of its first wrong line.
- A local date and time belongs to the night that began at the latest noon.
- What is written to last-good.json reads back as the same lists and statuses. A file that can't be read is never taken as a missing one, and the converters start only once the lists are loaded.

The proofs start from the config and the options as they were parsed, the local time, and what the system reports of each converter. They end at the values that go into availability.json, before those become text. They don't say that a run finishes, or that a list is complete: a converter that loses up to half of its lines and still exits with 0 is believed.

## What's checked at run time
The program checks that no sum overflows, and that each converter starts and ends once. If one of those checks failed, the run would stop without publishing.

## What's only tested
- Reading the config and the options, passing the options on from main, and which file is read or written.
- Starting the converters, giving each lender its own converter's output, the limits on time and number, stopping a runaway, and that one converter can't spoil another's run, even if it's slow to start or file descriptors or processes run short. The shortage of processes is simulated.
- Finding the local time, in zones on both sides of UTC, and refusing a zone that is unknown.
- The text of availability.json, by reading it back, with quotes and backslashes in names and ids.
- The report, including its line on an expired list, and what a rerun repeats of a lender that it didn't choose.
- Refusing a damaged last-good.json, and reading one from before there were reruns.
- The whole command, by comparing it with a model over generated weeks and reruns. That has four lenders that come and go, four items, lists that grow and shrink, drops that may be accepted, a changing threshold and `max_stale_nights`, and a clock that may be set back.
- That raw output and old lists are freed before the merge, by comparing the peak memory of real runs.
- That a kill, a power cut, a failing disk or a second run leaves whole files, loses no good list, and never pairs one run's lists with another's statuses.
