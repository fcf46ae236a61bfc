# Notes

## Open questions
- **What is shown for a lender that has never had a good run?** The spec wants every lender fresh or stale. It's stale, with no items and no age.
- **Is empty output a good list?** Yes, if the converter exits with 0, since a lender may have nothing to lend. So a converter that loses its export has to exit with another code.
- **May a list name an item twice?** No. Adding the lines up could make an item look easy to borrow by mistake, so the second line counts as malformed.
- **When does one night become the next?** At noon, local time, so that a run that slips past midnight doesn't change an age.
- **Does the threshold count copies or lenders?** Copies, added up over the fresh lenders.

## Rules that must always hold
1. Every lender appears exactly once in the availability file, either fresh or stale.
2. A lender whose converter fails, times out or prints a malformed line keeps its last good list, unchanged.
3. A converter's output is used whole or not at all, and only if every line parses.
4. A stale lender's copies are shown, but never make an item easy to borrow.
5. A stale list's age is the number of whole nights since its last good run.
6. One lender's broken converter never costs another lender its fresh list.
7. A crash never leaves a half-written file, or loses a last good list.
