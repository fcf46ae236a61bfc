# Reviews

## 2027-01-07, after `max_stale_nights`
No bug was found. The first question below may be one, depending on what the ticket meant.

### What was tried
All of it was with the built program and real converters.
- Converters that hang, stop themselves, ignore SIGTERM, close their output, use the terminal, leave helpers, kill their parent or run the gather itself. A healthy 48 MB list stayed fresh beside seven that flooded either stream.
- The edges of the settings, of `--night` and of TZ. Odd lender names, folder names and ids, including one of 3 MB.
- A last-good.json that is cut short, missing or a link. Links for the folder and out/, a config replaced during a run, a save that fails, and closed or full standard streams.
- Three runs at once, signals to the gather and to its group, 39 runs sent SIGKILL at random moments, and limits of 6 to 38 open files.
- 2,000 lenders (1.7 s). Six lists of 2.3 million lines (8.5 s, 2.7 GB). 46 lists of 49 MB, whose 2.3 GB last-good.json was read back (11 s, 7.1 GB).
- Not tried: a real limit on processes, running out of memory, and a power cut.

### For the owner to decide
Each of these was seen, and follows from README.md or NOTES.md. The ones that matter most come first.

1. **Should an expired list still hold back a shorter one?** With `max_stale_nights` at 7, ash prints 5 lines on 2027-02-01, fails on 2027-03-01, and prints 2 good lines from 2027-03-02. It's stale with no items, and the report says "line count fell from 5 to 2" and asks for `--accept`. It's the same at 760 nights old. The ticket says that an expired list "is dropped", and that the next good run "starts it afresh, with no step by staff". That reads most naturally as ash being fresh with its 2 lines. But an earlier ticket says that a list is held back "however many nights it recurs", and that only staff can lift that. The program follows the earlier one, and NOTES.md asks which is meant.
2. **Should `--accept` take a larger drop than the one that was reported?** The report says that ash fell from 5 lines to 2. Staff follow its advice, but by then the export has gone, and `cat ash.tsv | sort` prints nothing. The empty list is accepted, the good one is lost for good, and the run exits with 0 and gives no line count. Later empty lists are then fresh too. The report could at least say what was accepted.
3. **Should a `--night` far from the clock be questioned?** One good run with 2072-03-01 typed for 2027-03-01 exits with 0. If the converter then breaks, its list is still offered on 2029-03-02 with a setting of 7, though the report does say to check the clock. With 2026-03-01, a list that is really one night old expires at the next failure, as "366 nights old".
4. **Should the report say when a list is forgotten?** Leave birch out of the config for one run, even `--only ash`, and its list is erased with no warning. A last-good.json that is missing, or a link to a missing file beside it, is taken as a first run. Either way, a lender that then fails is said to have "had no good run yet".
5. **Who notices when nothing is published?** If runs exit with 2, as after a slip in the config, the old availability file stays. A month later it still called its lender fresh, with an age of 0, despite a setting of 7. Its readers have to check `night` themselves.
6. **Should the report mention a list that is empty or keeps shrinking?** Lists of 8, 4, 2 and 1 lines on four nights were all fresh. So was a new lender whose export was missing, with an empty list. Every run exited with 0.
7. **May a converter leave a helper running?** One that prints a whole list and exits with 0 is stale if it started a detached process, even one that doesn't hold its output. A converter that starts an agent or keeps an ssh connection open would never be fresh. The report does say why.
8. **Should "It said" skip color codes?** After `printf '\e[31mcatalog is locked\n\e[0m' >&2; exit 1`, the report quotes only the closing code, and staff don't see the message.

## 2027-01-07, a second look
Two bugs were found. Both lose good lists, and both need out/ to be removed or replaced during a run.

### What was tried
All of it was with the built program, in places that the review above doesn't name.
- 2,400 random runs and reruns, against a separate model written from README.md. Who was run, the whole availability file and the exit code agreed every time.
- Twenty-odd failures, read back by a rerun, including odd standard error and fractional time limits. Names and ids that look like options or JSON.
- What a converter inherits: variables, signals, descriptors, its folder and a relative PATH. Pausing the gather, and replacing its program, its folder or out/ during a run.
- Limits on memory, file size and stack. 10,000 lenders (9 s), 2,000 at once (6 s), 1,000 that share 10,000 items (7 s), output a byte at a time, and an id or a number of 40 MB.
- Not tried: a real limit on processes, and a power cut.

### Bugs
1. **A converter that cleans up a folder named `out` costs every lender its list.**
   - Input: ash, birch and cedar are all fresh on 2027-03-01. On 2027-03-02 ash is healthy, cedar exits with 3, and birch runs `mkdir -p out; printf 'b\t1\n' > out/list; cat out/list; rm -r out`.
   - Right answer: ash is published as fresh, and cedar as stale with its list of 2027-03-01. NOTES.md's rule 6 says that one lender's converter never costs another its fresh list, and rule 2 that cedar keeps its own. README.md does give a converter "all of your rights", so a hostile one can't be stopped. But lenders write their own, and this one only tidies a scratch folder with a common name.
   - What it did: it exited with 2, saying that out/last-good.json is "no such file or folder". Both files were gone, and there was no report to point at birch. With birch mended, the next run said that cedar "has had no good run yet".
2. **If the folder or out/ is replaced during a run, a second run gets in, and the first then overwrites it with no warning.**
   - Input: `network` is a link to a folder whose one lender, ash, takes a second. During a run, the link is pointed at another folder, whose one lender is zed, and a second run there saves zed's list.
   - Right answer: the first run saves in the folder that it read, or stops with 2, and zed keeps its list. NOTES.md says that the folder may be a link, and that a run refuses to start while another is using it.
   - What it did: both runs exited with 0. The first wrote both of its files into zed's folder, which then had only ash, though its config has only zed. When zed next failed, it "has had no good run yet". Swapping the folders by `mv`, or pointing a linked out/ elsewhere, overwrote zed's list too.
   - It also happens in one folder. During a run for 2027-03-01, a converter does `rm -rf out; mkdir out`. A run for 2027-03-02 then isn't refused, and publishes. The first ends later, and puts the lists and the availability file back to 2027-03-01. Both exit with 0.

### For the owner to decide
These go on from the eight above. Each was seen, and follows from README.md or NOTES.md.

9. **Should a list that was too large to publish become the last good one?** Under `ulimit -d 256000`, ash prints a million good lines for one night, in place of its usual one. That list is saved, and the run then runs out of memory. Mending ash doesn't help, since its true list is now held back and the large one is merged again. The next two nights also exited with 102, published nothing for anyone, and named no lender. `--accept ash` ended it, but nothing tells staff so.
10. **Should a full run for an earlier night be questioned?** After a run for 2027-03-05, one with `--night 2027-03-01` replaces the newer list and dates it 2027-03-01. It exits with 0. "Check the clock" is only said of a lender that fails.
11. **Should a list whose copies all fall to 0 be held back?** A converter that keeps its ids but loses its counts has as many lines as before. It's fresh, all of its items vanish, the good list is replaced, and the run exits with 0.
12. **Should a converter that is being overwritten hold up the rest?** While its file is open for writing, no later lender starts until all of the running ones have ended. It's then stale with "it's busy". A run of 4 seconds took 8, so with the sample's limits the delay could be half an hour.
