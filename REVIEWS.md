# Reviews

## 2027-01-07, after `max_stale_nights`
No bug was found. The first question below may be one, depending on what the ticket meant.

### What was tried
All of it was with the built program and real converters.
- Converters that hang, stop themselves, ignore SIGTERM, close their output, use the terminal, leave helpers, kill their parent or run the gather itself. A healthy 48 MB list stayed fresh beside seven that flooded either stream.
- The edges of the settings, of `--night` and of TZ. Odd lender names, folder names and ids, including one of 3 MB.
- A last-good.json that is cut short, missing or a link. Links for the folder and out/, a config replaced during a run, a save that fails, and closed or full standard streams.
- Three runs at once, signals to the gather and to its group, 39 runs sent SIGKILL at random moments, and limits of 6 to 38 open files.
- 2,000 lenders (1.7 s). Six lists of 2.3 million lines (8.5 s, 2.7 GB). 46 lists of 49 MB, whose 2.3 GB last-good.json was read back (11 s, 7.1 GB).
- Not tried: a real limit on processes, running out of memory, and a power cut.

### For the owner to decide
Each of these was seen, and follows from README.md or NOTES.md. The ones that matter most come first.

1. **Should an expired list still hold back a shorter one?** With `max_stale_nights` at 7, ash prints 5 lines on 2027-02-01, fails on 2027-03-01, and prints 2 good lines from 2027-03-02. It's stale with no items, and the report says "line count fell from 5 to 2" and asks for `--accept`. It's the same at 760 nights old. The ticket says that an expired list "is dropped", and that the next good run "starts it afresh, with no step by staff". That reads most naturally as ash being fresh with its 2 lines. But an earlier ticket says that a list is held back "however many nights it recurs", and that only staff can lift that. The program follows the earlier one, and NOTES.md asks which is meant.
2. **Should `--accept` take a larger drop than the one that was reported?** The report says that ash fell from 5 lines to 2. Staff follow its advice, but by then the export has gone, and `cat ash.tsv | sort` prints nothing. The empty list is accepted, the good one is lost for good, and the run exits with 0 and gives no line count. Later empty lists are then fresh too. The report could at least say what was accepted.
3. **Should a `--night` far from the clock be questioned?** One good run with 2072-03-01 typed for 2027-03-01 exits with 0. If the converter then breaks, its list is still offered on 2029-03-02 with a setting of 7, though the report does say to check the clock. With 2026-03-01, a list that is really one night old expires at the next failure, as "366 nights old".
4. **Should the report say when a list is forgotten?** Leave birch out of the config for one run, even `--only ash`, and its list is erased with no warning. A last-good.json that is missing, or a link to a missing file beside it, is taken as a first run. Either way, a lender that then fails is said to have "had no good run yet".
5. **Who notices when nothing is published?** If runs exit with 2, as after a slip in the config, the old availability file stays. A month later it still called its lender fresh, with an age of 0, despite a setting of 7. Its readers have to check `night` themselves.
6. **Should the report mention a list that is empty or keeps shrinking?** Lists of 8, 4, 2 and 1 lines on four nights were all fresh. So was a new lender whose export was missing, with an empty list. Every run exited with 0.
7. **May a converter leave a helper running?** One that prints a whole list and exits with 0 is stale if it started a detached process, even one that doesn't hold its output. A converter that starts an agent or keeps an ssh connection open would never be fresh. The report does say why.
8. **Should "It said" skip color codes?** After `printf '\e[31mcatalog is locked\n\e[0m' >&2; exit 1`, the report quotes only the closing code, and staff don't see the message.
