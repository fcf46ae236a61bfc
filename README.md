# gather

Runs each lender's converter as a timed child process, and merges their lists into one availability file. A lender whose converter fails, times out, prints a malformed line or loses over half of its lines keeps its last good list, marked stale with its age. Stale copies never make an item easy to borrow, and are shown until their list expires.

## Running it
Build it with `stet release`, which writes out/main. Then give it a folder that has a lenders.json:

```sh
mkdir network
printf 'isbn:9780441172719\t3\n' > network/ash.tsv
cat > network/lenders.json <<'END'
{
  "easy_to_borrow_copies": 3,
  "timeout_seconds": 600,
  "max_output_bytes": 50000000,
  "lenders": {
    "ash": {"command": ["cat", "ash.tsv"]},
    "birch": {"command": ["./birch-convert", "export.mrc"], "timeout_seconds": 1800}
  }
}
END
out/main network
```

It writes network/out/availability.json, and prints the staff's report:

```text
Night of 2027-01-07: 1 fresh, 1 stale.
birch: its converter couldn't be started: no such file or folder.
  It has had no good run yet, so it has no items.
```

| Option | Meaning |
|-|-|
| `--only NAME` | Reruns this lender, fresh or stale. It may be repeated. A name that isn't in the config stops the run |
| `--retry` | Reruns every lender that isn't fresh |
| `--accept NAME` | Uses this lender's list on this run, though it has lost over half of its lines, within the limit under "A list that collapses". In a rerun it also chooses the lender. It excuses no other failure, and may be repeated. A name that isn't in the config stops the run |
| `--night YYYY-MM-DD` | Takes this date as tonight, whatever the clock says. Anything but a real date in that form stops the run |

| Setting | Meaning |
|-|-|
| `easy_to_borrow_copies` | How many fresh copies, over all lenders, make an item easy to borrow |
| `timeout_seconds` | How long a converter may run. A lender may have its own |
| `max_output_bytes` | How much each converter may print. One that prints more is stopped |
| `max_running` | How many converters run at once. It's 8 if left out. Fewer run if the system is short of processes or file descriptors |
| `max_stale_nights` | How many nights old a stale list may be and still be shown: a whole number, 0 or more. If it's left out, nothing expires |
| `command` | A program and its arguments. It runs in the folder, with no shell, no input, and all of your rights |

| Exit code | Meaning |
|-|-|
| 0 | The file is published, and every lender is fresh |
| 1 | The file is published, and some lender is stale |
| 2 | The run couldn't start or couldn't save, or its folder was replaced. Standard error says why |
| 3 | The file is published, but the report couldn't be written |

Any other code means that the run was killed, ran out of memory or met a bug, and may not have published. One that runs out of memory without publishing leaves the saved lists and statuses as they were.

## The line format
A converter prints a line for each item, and exits with 0. A line is the item's id, a tab, the number of copies (0 to 4294967295), and LF or CR LF, even on the last line. An id is visible ASCII with no spaces, is compared exactly, and appears once. Anything else is malformed, including a blank line.

## A list that collapses
A converter that loses its export may still exit with 0, as `cat ash.tsv | sort` does. So a list with fewer than half as many lines as the lender's last good list is held back, and the lender is stale:

```text
ash: its converter's line count fell from 40000 to 3000.
  Kept its list of 2027-01-06, 1 night old.
  If the drop is real, run again with --retry --accept and this lender's name.
```

It's held back every night until it recovers or staff accept it. Lines with 0 copies count, in both lists. A lender with no last good list, or an empty one, is never held back.

If the latest run, of whatever night, left the lender held back, `--accept` covers just that drop. Output with fewer than half of the lines that were then reported, here fewer than 1500, is held back again. The report gives the new drop from the last good list, and staff may accept that next.

If the latest run left no drop for the lender, `--accept` takes any, even to an empty list. That's so if its converter has failed in some other way since a drop was reported.

A list that loses half of its lines or fewer is still believed, even if it does so night after night.

## A list that expires
A stale list whose age is more than `max_stale_nights` has expired. None of its copies is listed or counted, and an item that nobody else has is left out. The lender is still in the availability file as stale, with its last good night and its age. With a setting of 7:

```text
ash: its converter exited with code 3.
  Kept its list of 2027-02-22, 7 nights old.
birch: its converter exited with code 4.
  Its list of 2027-02-21, 8 nights old, has expired, so it has no items.
```

A list that is dated after tonight is kept and hasn't expired, and the report says to check the clock. The lender is run as usual, and its next good run makes it fresh.

An expired list stays in out/last-good.json. So it's shown again if the setting is raised or removed, and output with fewer than half its lines is still held back until staff accept it.

## A morning's repair
A run with `--only` or `--retry` is a rerun, and starts only the converters that they and `--accept` choose. Any other is a full run, and starts them all. Say that last night's full run reported this:

```text
Night of 2027-03-01: 1 fresh, 3 stale.
ash: its converter's line count fell from 5 to 2.
  Kept its list of 2027-02-27, 2 nights old.
  If the drop is real, run again with --retry --accept and this lender's name.
cedar: its converter exited with code 3.
  It said: catalog is locked
  Kept its list of 2027-02-28, 1 night old.
elm: its converter printed malformed output: line 1 isn't an item, a tab and a number of copies.
  It has had no good run yet, so it has no items.
```

Staff repair elm's converter, and run it alone. Birch stays fresh, even if its export has gone by now. The report and the exit code still cover every lender:

```text
$ out/main network --only elm
Night of 2027-03-01: 2 fresh, 2 stale.
Ran only: elm.
ash: its converter's line count fell from 5 to 2.
  Kept its list of 2027-02-27, 2 nights old.
  If the drop is real, run again with --retry --accept and this lender's name.
cedar: its converter exited with code 3.
  It said: catalog is locked
  Kept its list of 2027-02-28, 1 night old.
```

Then cedar's catalog is unlocked, and ash confirms its drop. But it's now past noon, and a rerun never starts a night, so they have to name the one that they are repairing:

```text
$ out/main network --retry --accept ash
gather: tonight is 2027-03-02, but the latest run was for 2027-03-01. Do a full run to start tonight, or name that run's night with --night 2027-03-01
$ out/main network --retry --accept ash --night 2027-03-01
Night of 2027-03-01: 4 fresh, 0 stale.
Ran only: ash, cedar.
```

- A chosen lender is judged against its last good list, even tonight's. If it was fresh and now fails, it's stale, with an age of 0.
- The config is read anew. A changed threshold applies to every item, and a changed `max_stale_nights` to every lender. A removed lender goes, with its list. A changed command or limit matters when that lender is next run. A new lender is stale until it's run, and `--retry` chooses it.
- A rerun publishes the whole file even if it chooses nobody, and then says `Ran no converters.` So it also publishes a run that saved its lists, and then was killed or couldn't write availability.json.
- A folder last written by a version without reruns needs a full run first, which uses its lists as before. That version can't read last-good.json afterwards, unless its `latest_run` is removed.

## A folder that changes during a run
If a converter or anyone else removes out/, moves it or makes it anew, the run still ends with both files in out/.

If the folder has been replaced, or out/ is now another folder that has saved lists, or other lists have been copied in, the run writes neither file. It exits with 2, and says which was replaced.

A second run is refused with 2 while the folder is in use. The empty .gather-lock/ in the folder is for that, so converters should leave it alone.

## The availability file
```json
{
"night": "2027-01-07",
"easy_to_borrow_copies": 3,
"lenders": {
  "ash": {"status":"fresh","last_good_night":"2027-01-07","age_nights":0},
  "birch": {"status":"stale","last_good_night":null,"age_nights":null}
},
"items": {
  "isbn:9780441172719": {"copies":3,"fresh_copies":3,"easy_to_borrow":true,"lenders":[{"lender":"ash","copies":3,"status":"fresh"}]}
}
}
```

`copies` includes stale lenders' copies, and `fresh_copies` doesn't. A night lasts from noon to noon in the machine's time zone (or TZ's), and has its evening's date. A run that is scheduled near noon could count a night twice or not at all, so give it `--night`.

Keep out/last-good.json, which holds the lists to fall back on, and the latest run's night, statuses and "It said" lines. A lender that is removed from the config, or renamed, loses its list at the next run, with no warning. If it's put back, even on the same night, it's a new lender.

## Limits
- `max_output_bytes` has to be set. It's the only limit on size, and it limits each converter, not the run. Every lender's output is held in memory, where a good list can take over 30 times its size. One 49 MB list of short ids, which the sample's limit allows, took 1.6 GB, and one of four-character ids took 2 GB. Ten million different items took about 15 seconds and 3.4 GB.
- A list that is too large for the disk is still saved, if last-good.json fits and availability.json doesn't. Later nights then exit with 2, until there is room or staff accept a shorter list from that lender.
- The lists have no copy outside out/. If that is removed during a run, they are only in memory until every converter has ended. A kill, a power cut or running out of memory before they are put back loses them.
- A replaced folder is only noticed once the converters have ended, so those that start after the swap run in the new one. If the swap comes as the files are being put in place, they may be in the old one.

## What's proved
The proofs cover what a run decides. They start from the config and the options once those are read, the saved lists, tonight's date, and each converter's output or failure. They end at the values that go into availability.json. Running the converters and writing that file's text are only tested. src/rules.stet, src/main.stet and src/outputs.stet state the rules, and src/feed.stet the line format.

Who is run:
- A full run chooses every lender. A rerun chooses just those that `--only` or `--accept` names, and with `--retry` those that aren't fresh. No other lender's converter is started.
- No converter starts until the saved lists are loaded, or if `--only` or `--accept` gives a name that isn't in the config.
- A rerun starts no converter, and writes neither file, unless the latest run was tonight. Tonight is the date that `--night` gives, if there is one.

Who is fresh:
- A chosen lender is fresh exactly when its converter succeeded, all of its output is in the line format, and the list isn't held back. Its list is then exactly those lines, and is saved with tonight's date.
- A list is held back exactly when it has fewer than half the lines of the last good one, and either staff haven't accepted it, or the latest run left the lender held back and it has fewer than half the lines that were then recorded. That's so even if the last good one has expired.
- Any other chosen lender is stale. None of its output is published, and its last good list is kept, with its date.
- A lender that isn't chosen keeps its list, status and age. One that is new to the config is stale.
- Accepting a lender changes nothing for another, and never lets failed or malformed output in.

What is published:
- Every lender in the config is published once. Nobody else is published, or has a list saved.
- A fresh lender has tonight's date and an age of 0. A stale one has the date of its saved list, and the number of nights since. The age is null if that date is after tonight, and both are null if it has no list.
- No copy is listed or counted from a list that has expired. Every other list's copies are shown, whether or not its lender was chosen.
- Expiry removes those copies and changes nothing else: no lender's status, date or age, no saved list, and no item's fresh copies.
- An item is published exactly when some lender has a copy in a list that hasn't expired. It shows each such lender once, with its copies and its status. It's easy to borrow exactly when its fresh copies reach the threshold.
- No new list is saved until the whole availability file has been merged and turned into text.
- The lists are saved before the file is published. The night and every lender's status go into that same save.
- The only other save is of just the lists and statuses that the run loaded.
- A run exits with 0, 1 or 3 only after the file is published, and 0 and 1 say correctly whether every lender is fresh. One that stops with an error before that exits with 2.

These steps are each proved alone, and that the run uses them rightly is only tested:
- A converter succeeds exactly when the system says that it exited with 0, all of its output was read, and that wasn't discarded for its size.
- Output is kept whole up to a size limit, and past that all of it is discarded.
- Malformed output is refused with the number of its first wrong line.
- A local date and time belongs to the night that began at the latest noon.
- What is written to last-good.json reads back as the same lists and statuses. If the system can't read that file, for any reason but its being missing, loading it fails.

The proofs don't say that a run finishes, or that a list is complete: a converter that loses up to half of its lines and still exits with 0 is believed. They also trust the dates. A list that was saved under a wrong clock or `--night` expires too early or too late, and if nothing is published, nothing expires. If last-good.json is missing, the run starts with no lists.

## What's checked at run time
The program checks that no sum overflows, and that each converter starts and ends once. If one of those checks failed, the run would stop without publishing.

## What's only tested
- Reading the config and the options, the exit code for a bad command line, passing the options on from main, and which file is read or written.
- Starting the converters, giving each lender its own converter's output, applying the config's limits on time, size and number, stopping a runaway, and that one converter can't spoil another's run, even if it's slow to start or file descriptors or processes run short. The shortage of processes is simulated.
- Finding the local time, in zones on both sides of UTC, and refusing a zone that is unknown.
- The text of availability.json, by reading it back, with quotes and backslashes in names and ids.
- Leaving terminal codes out of standard error, however it's cut up.
- The report, including its line on an expired list, and what a rerun repeats of a lender that it didn't choose.
- Refusing a damaged last-good.json, and reading one from before there were reruns.
- The whole command, by comparing it with a model over generated weeks and reruns. That has four lenders that come and go, four items, lists that grow and shrink, drops that may be accepted, a changing threshold and `max_stale_nights`, and a clock that may be set back.
- That losing out/ costs no list, and that replacing the folder or out/ overwrites none, at each of a run's file operations in turn. That's checked on every save, but lists that are copied over last-good.json in the moment after the check are still overwritten.
- That running out of memory before publishing leaves the saved lists alone, by real runs under a rising limit.
- That raw output and old lists are freed before the merge, by comparing the peak memory of real runs.
- That a kill, a power cut, a failing disk or a second run leaves whole files, loses no good list, and never pairs one run's lists with another's statuses.
