# Notes

## Rules that must always hold
1. Every lender in the config appears exactly once in the availability file, either fresh or stale. It's fresh only if its converter's latest run was tonight, and good. A run counts once its lists are saved.
2. A converter's output is used whole or not at all, and only if every line parses. A lender whose converter fails, times out or prints a malformed line keeps its last good list, unchanged.
3. A stale list's age is the number of whole nights since its last good run. Its copies never make an item easy to borrow. They are shown unless that age is more than `max_stale_nights`, and never once it is, though the list stays saved.
4. Unless staff accept it, a list with fewer than half the lines of the last good one, even an expired one, never replaces it, and none of its lines is published. Accepting never lets in failed or malformed output, or a list under half the size of a reported drop.
5. One lender's failure, expiry or accepted drop changes nothing that is saved or published of another. A list that is too large for memory or for the disk can still stop the whole run.
6. A rerun never starts a night, or the converter of a lender that wasn't chosen. It never changes that lender's saved list, status or age while it's in the config.
7. A crash never leaves a half-written file, or pairs one run's lists with another's statuses. The lists are saved before the file that shows them is published.
8. A crash never loses a last good list that is in out/. A run that runs out of memory without publishing leaves the lists and statuses in out/ as they were.
9. A converter that removes out/ costs no lender its fresh list or its last good one, provided that the run lives to put the lists back. They have no copy outside out/.
10. A run never overwrites another run's lists that it didn't read, unless they are copied in between a save's last check and its end.

## Other rules
### The command line and the config
- Giving `--night` twice stops the run with code 2, but `--retry` may be given twice.
- In a full run, `--accept` does nothing for a lender whose list isn't held back.
- A config with no lenders is refused.
- A `max_stale_nights` of null is the same as leaving it out. One that is written as 7.0 or 1e2 stops the run with code 2.
- A time zone that the machine doesn't have stops the run before any converter starts. With `--night`, the zone isn't read.

### Converters
- Converters start one after another, in the config's order. A start that takes over 30 seconds fails, and the lender is stale. So is one that has no file descriptor or process to start with while no other is running. A process that a converter itself fails to start is its own affair.
- A converter's time counts from its own start. When that's up it gets SIGTERM, and SIGKILL 2 seconds later. If the gather is killed, its converters are too.
- A process that is still running 2 seconds after its converter exits is killed, and the lender is stale.
- Empty output is a good list, unless it's held back. Output that is both short and malformed is reported as malformed.
- A number of copies is decimal, and may have leading zeros.
- Standard error alone doesn't fail a converter. For a stale lender, the report quotes its last line that isn't blank, or the last 300 bytes of a longer one.
- Terminal codes are left out of standard error before that line is chosen and cut. A code is ESC, `[`, up to 64 digits and semicolons, and an ASCII letter. That's done once, so what is left around a code never forms another. Other control characters are shown as U+FFFD.

### Nights and reruns
- The folder's latest run is the one that was saved last, even if an earlier one named a later night. A drop counts as reported once its run has saved, even if that run then failed to publish or to print its report.
- A second full run on the same night runs every converter again. A lender that fails only then is stale, with an age of 0.
- A rerun says "Ran only" even if it chose every lender.
- If a fresh lender's list is removed from last-good.json by hand, or given another night, a rerun takes the lender as not yet run.
- Each run judges expiry anew, so an expired list is shown again if the night is set back far enough.

### Files and folders
- A damaged last-good.json stops the run before any converter starts, and is left as it is. One that is only touched, spoiled or removed during the run is written as usual.
- The folder and its out/ may be links. The run stops with code 2 if lenders.json is a link that leaves the folder, or a file in out/ is one that leaves out/.
- When out/ is lost during a run, a file or a dangling link that was left in its place is removed, and a link that was removed comes back as a plain folder.
- A folder that has gone counts as replaced. So does an out/ that is now another folder, if another run is using it or its last-good.json is a copy of this run's own.
- A run is also refused while another is using just its out/. If it may not write in the folder, it makes no .gather-lock/, and locks only out/.
- A run that is killed or runs out of memory may leave a hidden draft in out/, which the next run removes.
