# Reviews

## 2027-01-09, after "Go back to the last table" (540590e)

**No bug was found.** All of this was done on the built site, in Chromium. No other browser and no screen reader was used.

### What was tried

- Played 300 dealt tables, 50 at each level, with random marks and repairs, against a separate model that uses maximum flow. It agreed on leaks, ranges, narrow flags, the tables at each end, the "real table" sentence, each step's sum, grades and hints. On 295 of them, trying every repair with one cell fewer beat neither of the fewest numbers.
- On those tables, left and came back before and after checking. The sheet and marks were the same, and nothing went on the record twice.
- On 1,500 more, searched for shorter demonstrations that use one line at a time. There were none.
- Timed those 300 games, and 3,600 skips. The slowest press took 0.13 s.
- The ticket's cases 1, 2, 7 and 8. Two tabs pressing "Check my marks" or "Last table" at once, a change in another tab while a jump was asking, and the browser's Back button after another tab had moved on.
- A save cut short, before the page opened and while it was open. Full and blocked storage. Start over, Enter on "Last table", dark mode, and windows from 320 to 1,366 pixels wide.

### For the owner to decide

None of these is counted as a bug. The first is the likeliest to be met.

1. **A double click on "Skip this table" still loses the table for good.** On a first visit in a wide window, mark B2 and C2, and double-click it. Two tables are skipped, and "Last table" gives the one that she never looked at. The ticket keeps only one table, but it was written to forgive a slip of the thumb. Should a second press within a moment be ignored?
2. **A jump can warn of unchecked marks that have been checked.** Mark B2, check, press "Next table", press "Last table" twice, and jump to level 3. The page asks about "your last table’s unchecked marks", though they're the very marks that were scored. Should it ask only if she has changed them?
3. **A damaged last table costs her a sound present table.** In a save with both, change the last table's `marks` to `[99]`, and reload. The record is kept, but the present table, its marks and its repair are replaced, as README.md says. Should only the last table be dropped?
4. **Damage to a field's name can go unnoticed.** It takes a save that's been changed outside the page. With the record's `"level":4` changed to `"levek":4`, the page opens at level 1 with no message, and the next press saves that. The old text is left in `drill.replaced`. With `"stage"` changed to `"stagf"` after one clean table, that table is scored again, and raises her level. Should a field that the page doesn't know count as damage?
