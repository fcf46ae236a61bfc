# gather

Libraries in a lending network borrow from each other, so each night the network needs to know what every lender has. Each lender supplies a converter, which is a program that prints its list of items. The gather runs all of the converters under time limits, merges their lists into one availability file, and prints a short report for staff.

A lender whose converter gives a good list is *fresh*. One whose converter fails, times out, prints a malformed line or loses over half of its lines is *stale*, and keeps its last good list. Stale copies are shown with their age, but never make an item easy to borrow.

## The nightly run
Build the program, and give it a folder that has a lenders.json. In this example, ash's converter works and birch's is missing:

```sh
stet release
mkdir network
printf 'isbn:9780441172719\t3\n' > network/ash.tsv
cat > network/lenders.json <<'END'
{
  "easy_to_borrow_copies": 3,
  "timeout_seconds": 600,
  "max_output_bytes": 50000000,
  "lenders": {
    "ash": {"command": ["cat", "ash.tsv"]},
    "birch": {"command": ["./birch-convert", "export.mrc"], "timeout_seconds": 1800}
  }
}
END
out/main network --night 2027-01-07
```

The run prints this report, and exits with 1 because birch is stale:

```text
Night of 2027-01-07: 1 fresh, 1 stale.
birch: its converter couldn't be started: no such file or folder.
  It has had no good run yet, so it has no items.
```

It also publishes network/out/availability.json, where `copies` includes stale lenders' copies and `fresh_copies` doesn't:

```json
{
"night": "2027-01-07",
"easy_to_borrow_copies": 3,
"lenders": {
  "ash": {"status":"fresh","last_good_night":"2027-01-07","age_nights":0},
  "birch": {"status":"stale","last_good_night":null,"age_nights":null}
},
"items": {
  "isbn:9780441172719": {"copies":3,"fresh_copies":3,"easy_to_borrow":true,"lenders":[{"lender":"ash","copies":3,"status":"fresh"}]}
}
}
```

A scheduled job can leave out `--night`, and the clock then decides. A night lasts from noon to noon in the machine's time zone (or TZ's), and has its evening's date.

Keep out/last-good.json from one night to the next. It holds the lists to fall back on, and the latest run's night, statuses and "It said" lines. If it's missing, the run starts with no lists.

| Exit code | Meaning |
|-|-|
| 0 | The file is published, and every lender is fresh |
| 1 | The file is published, and some lender is stale |
| 2 | The run couldn't start or couldn't save, or its folder was replaced. Standard error says why |
| 3 | The file is published, but the report couldn't be written |

Any other code means that the run was killed, ran out of memory or met a bug, and may not have published.

## A morning's repair
Once staff have mended a converter, they can run it again without the others. A run with `--only` or `--retry` is a *rerun*, and starts only the converters that those options and `--accept` choose. Any other is a *full run*, and starts them all. Say that last night's full run reported this:

```text
Night of 2027-03-01: 1 fresh, 3 stale.
ash: its converter's line count fell from 5 to 2.
  Kept its list of 2027-02-27, 2 nights old.
  If the drop is real, run again with --retry --accept and this lender's name.
cedar: its converter exited with code 3.
  It said: catalog is locked
  Kept its list of 2027-02-28, 1 night old.
elm: its converter printed malformed output: line 1 isn't an item, a tab and a number of copies.
  It has had no good run yet, so it has no items.
```

Staff repair elm's converter, and run it alone. Birch stays fresh, even if its export has gone by now. The report and the exit code still cover every lender:

```text
$ out/main network --only elm
Night of 2027-03-01: 2 fresh, 2 stale.
Ran only: elm.
ash: its converter's line count fell from 5 to 2.
  Kept its list of 2027-02-27, 2 nights old.
  If the drop is real, run again with --retry --accept and this lender's name.
cedar: its converter exited with code 3.
  It said: catalog is locked
  Kept its list of 2027-02-28, 1 night old.
```

Then cedar's catalog is unlocked, and ash confirms its drop. But it's now past noon, and a rerun never starts a night, so they have to name the one that they are repairing:

```text
$ out/main network --retry --accept ash
gather: tonight is 2027-03-02, but the latest run was for 2027-03-01. Do a full run to start tonight, or name that run's night with --night 2027-03-01
$ out/main network --retry --accept ash --night 2027-03-01
Night of 2027-03-01: 4 fresh, 0 stale.
Ran only: ash, cedar.
```

- A chosen lender is judged against its last good list, even tonight's. If it was fresh and now fails, it's stale, with an age of 0.
- A rerun reads the config anew. A changed threshold applies to every item, and a changed `max_stale_nights` to every lender. A changed command or limit matters when that lender is next run. A new lender is stale until it's run, and `--retry` chooses it.
- A rerun publishes the whole file even if it chooses nobody, and then says `Ran no converters.` So it also publishes a run that saved its lists, and then was killed or couldn't write availability.json.

## Options and settings
| Option | Meaning |
|-|-|
| `--only NAME` | Reruns this lender, fresh or stale. It may be repeated. A name that isn't in the config stops the run |
| `--retry` | Reruns every lender that isn't fresh |
| `--accept NAME` | Uses this lender's list on this run, though it has lost over half of its lines, as "A list that collapses" explains. In a rerun it also chooses the lender. It excuses no other failure, and may be repeated. A name that isn't in the config stops the run |
| `--night YYYY-MM-DD` | Takes this date as tonight, whatever the clock says. Anything but a real date in that form stops the run |

These settings go in lenders.json. All are required but `max_running` and `max_stale_nights`.

| Setting | Meaning |
|-|-|
| `easy_to_borrow_copies` | How many fresh copies, over all lenders, make an item easy to borrow |
| `timeout_seconds` | How long a converter may run. A lender may have its own |
| `max_output_bytes` | How much each converter may print. One that prints more is stopped |
| `max_running` | How many converters run at once. It's 8 if left out. Fewer run if the system is short of processes or file descriptors |
| `max_stale_nights` | How many nights old a stale list may be and still be shown: a whole number, 0 or more. If it's left out, nothing expires |
| `lenders` | Each lender's name, and its `command`, which is a program and its arguments. The program runs in the folder, with no shell and no input |

## The line format
A converter prints a line for each item, and exits with 0. A line is the item's id, a tab, the number of copies (0 to 4294967295), and LF or CR LF, even on the last line. An id is visible ASCII with no spaces, is compared exactly, and appears once. Anything else is malformed, including a blank line. A line with 0 copies is well formed, but the lender isn't listed for that item.

## Rarer cases
### A list that collapses
A converter that loses its export may still exit with 0, as `cat ash.tsv | sort` does. So a list with fewer than half as many lines as the lender's last good list is held back, and the lender is stale:

```text
ash: its converter's line count fell from 40000 to 3000.
  Kept its list of 2027-01-06, 1 night old.
  If the drop is real, run again with --retry --accept and this lender's name.
```

It's held back every night until it recovers or staff accept it. Lines with 0 copies count, in both lists. A lender with no last good list, or an empty one, is never held back.

If the latest run, of whatever night, left the lender held back, `--accept` covers just that drop. Output with fewer than half of the lines that were then reported, here fewer than 1500, is held back again. The report gives the new drop from the last good list, and staff may accept that next.

If the latest run left no drop for the lender, `--accept` takes any, even to an empty list. That's so if its converter has failed in some other way since a drop was reported.

### A list that expires
A stale list whose age is more than `max_stale_nights` has expired. None of its copies is listed or counted, and an item that nobody else has is left out. The lender is still in the availability file as stale, with its last good night and its age. With a setting of 7:

```text
ash: its converter exited with code 3.
  Kept its list of 2027-02-22, 7 nights old.
birch: its converter exited with code 4.
  Its list of 2027-02-21, 8 nights old, has expired, so it has no items.
```

The lender is still run as usual, and its next good run makes it fresh. An expired list stays in out/last-good.json. So it's shown again if the setting is raised or removed, and output with fewer than half its lines is still held back until staff accept it.

### A list from the future
If a last good list is dated after tonight, the clock or `--night` was wrong on one of the two nights. The list is kept and doesn't expire, its age is null, and the report says to check the clock.

### A folder that changes during a run
If a converter or anyone else removes out/, moves it or makes it anew, the run still ends with both files in out/.

If the folder has been replaced, or out/ is now another folder that has saved lists, or other lists have been copied in, the run writes neither file. It exits with 2, and says which was replaced.

A second run is refused with 2 while the folder is in use. The empty .gather-lock/ in the folder is for that, so converters should leave it alone.

## Limits
- **Memory.** `max_output_bytes` is the only limit on size, and it limits each converter, not the run. Every lender's output is held in memory, where a good list can take over 30 times its size. One 49 MB list of short ids, which the example's limit allows, took 1.6 GB, and one of four-character ids took 2 GB. Ten million different items took about 15 seconds and 3.4 GB. A run that runs out of memory without publishing leaves the lists and statuses in out/ as they were.
- **Disk space.** A list that is too large for the disk is still saved, if last-good.json fits and availability.json doesn't. Later nights then exit with 2, until there is room or staff accept a shorter list from that lender.
- **The lists have no copy outside out/.** If that is removed during a run, they are only in memory until every converter has ended. A kill, a power cut or running out of memory before they are put back loses them.
- **A replacement is noticed late.** Converters that start after the folder is swapped run in the new one. If the swap comes as the files are being put in place, they may be in the old one. Every save checks for other lists in last-good.json, but it overwrites any that are copied there in the moment after that check.
- **Converters are trusted.** They run with all of your rights. One that loses up to half of its lines and still exits with 0 is believed, even night after night.
- **Dates are trusted.** A list that was saved under a wrong clock or `--night` expires too early or too late. A run that is scheduled near noon could count a night twice or not at all, so give it `--night`. If nothing is published, the old file stays, and nothing in it expires.
- **A lender that leaves the config loses its list** at the next run or rerun, with no warning, and so does one that is renamed. If it's put back, even on the same night, it's a new lender.
- **Older versions.** A folder that was last written by a version without reruns needs a full run first, which uses its lists as before. That version can't read last-good.json afterwards, unless its `latest_run` is removed.

## What's proved
The proofs cover what a run decides. They start from the config and the options once those are read, the saved lists, tonight's date, and each converter's output or failure. They end at the values that go into availability.json. They don't say that a run finishes, that a list is complete or that the dates are right. The claims are in src/rules.stet, src/main.stet and src/outputs.stet, and the line format is in src/feed.stet.

- **Who is run.** Only the lenders that the options choose are started, and a full run chooses all. None starts before the saved lists are loaded, or if an option names an unknown lender. A rerun starts no converter, and writes neither file, unless the latest run was tonight.
- **Who is fresh.** A chosen lender is fresh exactly when its converter succeeded, all of its output is in the line format, and the list isn't held back as described above. Its list is then exactly those lines. Otherwise it keeps its last good list, and none of its output is published. A lender that isn't chosen keeps its list, status and age. Accepting one lender changes nothing for another.
- **What is published.** Every lender in the config appears once, with its status, date and age, and nobody else is published or saved. Each item shows just the copies in lists that haven't expired, and is easy to borrow exactly when its fresh copies reach the threshold. Expiry removes those copies and changes nothing else.
- **The order of the saves.** No new list is saved until the whole file has been merged and turned into text, and the file isn't published until the lists are saved. The night and the statuses go into that same save. The only other save is of just what the run loaded.
- **The exit code.** It's 0, 1 or 3 only after the file is published, and 0 and 1 say correctly whether every lender is fresh. A run that stops with an error before that exits with 2.

These steps are each proved alone, and that the run uses them rightly is only tested:
- A converter succeeds exactly when the system says that it exited with 0, all of its output was read, and that wasn't discarded for its size.
- Output is kept whole up to a size limit, and past that all of it is discarded.
- Malformed output is refused with the number of its first wrong line.
- A local date and time belongs to the night that began at the latest noon.
- What is written to last-good.json reads back as the same lists and statuses. If the system can't read that file, for any reason but its being missing, loading it fails.

The program checks at run time that no sum overflows, and that each converter starts and ends once. If one of those checks failed, the run would stop without publishing.

## What's only tested
- Reading the config and the options is only tested. So are passing the options on from main, the exit code for a bad command line, and which file is read or written.
- Running the converters is only tested: that each lender gets its own converter's output, that the limits on time, size and number apply, and that a runaway is stopped. The tests also show that one converter can't spoil another's run, even if it's slow to start, or file descriptors or processes run short. The shortage of processes is simulated.
- The local time is tested in zones on both sides of UTC, and in one that is unknown.
- The text of availability.json is tested by reading it back, with quotes and backslashes in names and ids.
- The report is tested, including its line on an expired list, what a rerun repeats of a lender that it didn't choose, and leaving terminal codes out of standard error.
- Tests show that a damaged last-good.json is refused, and that one from before there were reruns is read.
- The whole command is compared with a model over generated weeks and reruns. Those have four lenders that come and go, four items, lists that grow and shrink, drops that may be accepted, a changing threshold and `max_stale_nights`, and a clock that may be set back.
- Losing out/, and replacing it or the folder, are tried at each of a run's file operations in turn. They cost no list, and overwrite none.
- Simulations show that a kill, a power cut, a failing disk or a second run leaves whole files, loses no good list, and never pairs one run's lists with another's statuses.
- Real runs show that running out of memory before publishing leaves the saved lists alone, and that raw output and old lists are freed before the merge.

To check all of this, run `stet prove --thorough`, and then `stet test --thorough --scripts`.
