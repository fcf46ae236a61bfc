# Notes

## Open questions
- Should the lists have a copy outside out/? If a converter removes out/, they are only in memory until every converter has ended. A kill, a power cut or running out of memory just then loses them, against rules 7, 17 and 19. A copy would close that gap, but then removing last-good.json might no longer forget them.
- Should a list that is too large for the disk be saved? Only running out of memory leaves the lists as they were. If last-good.json fits and availability.json doesn't, the list is saved, and later nights exit with 2 until there is room or staff accept the lender's shorter list.

## Rules that must always hold
1. Every lender appears exactly once in the availability file, either fresh or stale.
2. A lender whose converter fails, times out or prints a malformed line keeps its last good list, unchanged.
3. A converter's output is used whole or not at all, and only if every line parses.
4. A stale lender's copies are shown unless its list has expired, but never make an item easy to borrow.
5. A stale list's age is the number of whole nights since its last good run.
6. One lender's broken converter never costs another lender its fresh list.
7. A crash never leaves a half-written file, or loses a last good list.
8. Unless staff accept it, a list with fewer than half the lines of the last good one never replaces it, and none of its lines is published.
9. Accepting one lender's drop changes nothing for another lender, and never lets failed or malformed output in.
10. A rerun never starts the converter of a lender that wasn't chosen, and never changes its saved list, status or age while it's in the config.
11. A lender is fresh only if its converter's latest run that counts was tonight, and good. A run counts once its lists are saved.
12. No crash pairs one run's lists with another's statuses.
13. A rerun never starts a night.
14. No copy from a list older than `max_stale_nights` is ever published.
15. One lender's expiry changes nothing that is published of another.
16. An expired list stays saved, and still holds back one with fewer than half of its lines.
17. A converter that removes out/ costs no lender its fresh list or its last good one.
18. A run never overwrites another run's lists that it didn't read.
19. A run that runs out of memory without publishing leaves the saved lists and statuses as they were.
20. Accepting a reported drop never lets in a list under half the size that was reported.

## Other rules
- A lender that has never had a good run is stale, with no items and no age.
- Empty output is a good list if the converter exits with 0, unless it's held back by rule 8.
- A list may not name an item twice. The second line counts as malformed.
- The threshold counts copies, added up over the fresh lenders.
- One night becomes the next at noon, local time, unless `--night` names the night.
- The config has to set `max_output_bytes`, which is the only limit on size. It limits each converter, and not the run.
- A night's raw output and old lists are freed before the merge.
- A lender that is removed from the config, or renamed, loses its last good list at the next run, with no warning.
- Output that is both short and malformed is reported as malformed.
- A drop counts as reported once its run has saved, even if that run then failed to publish or to print its report.
- In a full run, `--accept` for a lender whose list isn't held back does nothing. In a rerun it still chooses that lender, even a fresh one.
- Giving `--night` twice stops the run with code 2.
- `--retry` may be given twice, and means the same.
- A second full run on the same night runs every converter again. A lender that fails only then is stale, with an age of 0.
- The folder's latest run is the one that was saved last, even if an earlier one named a later night.
- A rerun says "Ran only" even if it chose every lender.
- A lender that one run drops, and that is then put back in the config, is a new lender, even on the same night.
- If a fresh lender's list is removed from last-good.json by hand, or given another night, a rerun takes the lender as not yet run.
- If a last good list is dated after tonight, the clock or `--night` was wrong. The list is kept, its age is null, and the report says to check the clock.
- Each run judges expiry anew, so an expired list is shown again if the night is set back far enough.
- A `max_stale_nights` of null is the same as leaving it out. One that is written as 7.0 or 1e2 stops the run with code 2.
- A number of copies is decimal, and may have leading zeros.
- A line with 0 copies is well formed, but the lender isn't listed for that item. An item with no copies is left out.
- A config with no lenders is refused.
- A converter's time counts from its own start. When that's up it gets SIGTERM, and SIGKILL 2 seconds later.
- Converters start one after another, in the config's order. A start that takes over 30 seconds fails, and the lender is stale.
- If there aren't the file descriptors or the processes for `max_running` converters, fewer run at once. One that can't start while no other is running is stale. A process that a converter itself fails to start is its own affair.
- A process that is still running 2 seconds after its converter exits is killed, and the lender is stale.
- Standard error alone doesn't fail a converter. For a stale lender, the report quotes its last line that isn't blank, or the last 300 bytes of a longer one.
- Terminal codes are left out of standard error before that line is chosen and cut. A code is ESC, `[`, up to 64 digits and semicolons, and an ASCII letter. That's done once, so what is left around a code never forms another. Other control characters are shown as U+FFFD.
- A damaged last-good.json stops the run before any converter starts, and is left as it is.
- The folder and its out/ may be links. The run stops with code 2 if lenders.json is a link that leaves the folder, or a file in out/ is one that leaves out/.
- A time zone that the machine doesn't have stops the run before any converter starts. With `--night`, the zone isn't needed, and isn't read.
- If out/ is removed, moved or made anew during a run, both files go into the out/ that is there at the end, which is made if need be. A file or a dangling link that was left in its place is removed, and a link that was removed comes back as a plain folder.
- A run stops with code 2 and says "replaced" if the folder is no longer the one whose config it read, or has gone. So it does if out/ is now another folder that has a last-good.json, even a copy of its own, or that another run is using, or if its own last-good.json now has other lists. One that was only touched, spoiled or removed is written as usual.
- A replaced folder is only noticed once the converters have ended, so those that start after the swap run in the new one. If the swap comes as the files are being put in place, they may be in the old one.
- A run refuses to start while another is using the folder or its out/. For that it makes an empty .gather-lock/ in the folder, and leaves it there. If it may not write in the folder, it locks only out/.
- If the gather is killed, its converters are too. If that's just after it has saved the new lists, or if availability.json can't be written, they are kept but not published until the next run, which may be a rerun.
- A run that is killed or runs out of memory may leave a hidden draft in out/, which the next run removes.
