# Notes

## Open questions
- **What is shown for a lender that has never had a good run?** The spec wants every lender fresh or stale. It's stale, with no items and no age.
- **Is empty output a good list?** Yes, if the converter exits with 0, since a lender may have nothing to lend. So a converter that loses its export has to exit with another code. If it doesn't, as `cat missing | sort` doesn't, its last good list is replaced by an empty one, and the report says nothing. The same goes for a list that stops between lines. The format could instead require a closing line with a count, or the report could name a list that has shrunk.
- **May a list name an item twice?** No. Adding the lines up could make an item look easy to borrow by mistake, so the second line counts as malformed.
- **When does one night become the next?** At noon, local time, so that a run that slips past midnight doesn't change an age. A run that is scheduled near noon, as 4:00 in California is on a machine set to UTC, can count a night twice or not at all. The hour could be a setting.
- **Does the threshold count copies or lenders?** Copies, added up over the fresh lenders.
- **May a converter print without limit?** The spec gives no limit, but one runaway would use up the memory and cost every lender its night. So the config has to set `max_output_bytes`. That limits each converter, and not the run: one good list of 99 MB took 3.2 GB, and 24 malformed ones of 400 MB took 9 GB. If memory runs out, nothing is published and the last good lists are kept. There could also be a limit on items, or on the total.
- **What becomes of a lender that is removed from the config, or renamed?** It loses its last good list at the next run, with no warning, even if it was only left out for a night. Its list could be kept unpublished instead.

## Rules that must always hold
1. Every lender appears exactly once in the availability file, either fresh or stale.
2. A lender whose converter fails, times out or prints a malformed line keeps its last good list, unchanged.
3. A converter's output is used whole or not at all, and only if every line parses.
4. A stale lender's copies are shown, but never make an item easy to borrow.
5. A stale list's age is the number of whole nights since its last good run.
6. One lender's broken converter never costs another lender its fresh list.
7. A crash never leaves a half-written file, or loses a last good list.

## Other rules
- A second run on the same night runs every converter again. A lender that fails only then is stale, with an age of 0.
- If a last good list is dated after tonight, the clock was wrong. The list is kept, its age is null, and the report says to check the clock.
- A stale list never expires.
- A number of copies is decimal, and may have leading zeros.
- A line with 0 copies is well formed, but the lender isn't listed for that item. An item with no copies is left out.
- A config with no lenders is refused.
- A converter's time counts from its own start. When that's up it gets SIGTERM, and SIGKILL 2 seconds later.
- Converters start one after another, in the config's order. A start that takes over 30 seconds fails, and the lender is stale.
- If there aren't the file descriptors for `max_running` converters, fewer run at once.
- A process that is still running 2 seconds after its converter exits is killed, and the lender is stale.
- Standard error alone doesn't fail a converter. For a stale lender, the report quotes its last line that isn't blank, or the last 300 bytes of a longer one.
- A damaged last-good.json stops the run before any converter starts, and is left as it is.
- The folder and its out/ may be links. The run stops with code 2 if lenders.json is a link that leaves the folder, or a file in out/ is one that leaves out/.
- A time zone that the machine doesn't have stops the run before any converter starts.
- A run refuses to start while another is using the folder.
- If the gather is killed, its converters are too. If that's between its two saves, the new lists are kept but not published until the next run.
