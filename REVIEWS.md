# Reviews

## 2027-01-09, after "Go back to the last table" (540590e)

**No bug was found.** All of this was done on the built site, in Chromium. No other browser and no screen reader was used.

### What was tried

- Played 300 dealt tables, 50 at each level, with random marks and repairs, against a separate model that uses maximum flow. It agreed on leaks, ranges, narrow flags, the tables at each end, the "real table" sentence, each step's sum, grades and hints. On 295 of them, trying every repair with one cell fewer beat neither of the fewest numbers.
- On those tables, left and came back before and after checking. The sheet and marks were the same, and nothing went on the record twice.
- On 1,500 more, searched for shorter demonstrations that use one line at a time. There were none.
- Timed those 300 games, and 3,600 skips. The slowest press took 0.13 s.
- The ticket's cases 1, 2, 7 and 8. Two tabs pressing "Check my marks" or "Last table" at once, a change in another tab while a jump was asking, and the browser's Back button after another tab had moved on.
- A save cut short, before the page opened and while it was open. Full and blocked storage. Start over, Enter on "Last table", dark mode, and windows from 320 to 1,366 pixels wide.

### For the owner to decide

None of these is counted as a bug. The first is the likeliest to be met.

1. **A double click on "Skip this table" still loses the table for good.** On a first visit in a wide window, mark B2 and C2, and double-click it. Two tables are skipped, and "Last table" gives the one that she never looked at. The ticket keeps only one table, but it was written to forgive a slip of the thumb. Should a second press within a moment be ignored?
2. **A jump can warn of unchecked marks that have been checked.** Mark B2, check, press "Next table", press "Last table" twice, and jump to level 3. The page asks about "your last table’s unchecked marks", though they're the very marks that were scored. Should it ask only if she has changed them?
3. **A damaged last table costs her a sound present table.** In a save with both, change the last table's `marks` to `[99]`, and reload. The record is kept, but the present table, its marks and its repair are replaced, as README.md says. Should only the last table be dropped?
4. **Damage to a field's name can go unnoticed.** It takes a save that's been changed outside the page. With the record's `"level":4` changed to `"levek":4`, the page opens at level 1 with no message, and the next press saves that. The old text is left in `drill.replaced`. With `"stage"` changed to `"stagf"` after one clean table, that table is scored again, and raises her level. Should a field that the page doesn't know count as damage?

## 2027-01-09, a second look at the same code (a428a1b)

**One minor bug was found, which takes a save that's been damaged outside the page.** All of this was done on the built site, in Chromium. Touch and high contrast were emulated, and no screen reader was used. The four questions above still stand.

### What was tried

- Three long sittings of 800 random moves, in two tabs, with reloads, jumps and "Last table", against a separate model of the record. Over 383 scored tables and 416 checked repairs, it agreed on the level, runs, tallies, focus, grades and what each jump asks.
- Read 11,312 steps of demonstrations as a trainee would, before and after repairs. Each sentence, sum, highlighted line, figure on the sheet and kind was right. So were 405 twins and their sentences.
- Dealt 250 tables for each of the 18 levels and kinds. None was a spare or a repeat, and the slowest took 0.17 s.
- Double clicks and double taps on the buttons that lead from part to part, in six windows. Only "Skip this table" and "Last table" took the second press. A held Enter, the keys on the tabs and the table, large print and high contrast.
- Storage that fills and is then freed, a frozen tab, going offline, and a browser that's closed or killed. Saves that are doubled, deeply nested or 2 MB long, or that have odd characters.

### The bug

**After one kind of damage to the saved table, the page never saves again.** The damage is half of a surrogate pair, which a trainee is very unlikely to meet.

- **Input.** On a first visit, mark B2 and check. In the console, run `localStorage.drill = localStorage.drill.replace("[38", "[\ud80038")`. Press "Next table", mark a blank, check, and reload.
- **The right answer** is "2 tables reviewed", with no message, as it is with `x` in place of `\ud800`. README.md says that a page that's open when the save is damaged "goes on with the drill that it has, and saves that", and that the next change moves the unreadable text to `drill.unread`.
- **What it did.** It said "Your changes couldn't be saved on this device", though there was room. After the reload it had "1 table reviewed", and said again that the saved table couldn't be read. The same happens if the page is opened after the damage. Start over doesn't help, and the record that she erased is back after a reload.

### For the owner to decide

None of these is counted as a bug. The first matters most.

1. **In high contrast, Protect doesn't show which cells are blank.** Turn on forced colors, as a Windows contrast theme does. On a first visit, mark B2 and C2, check, and press "Protect this table". It says "The red blanks leak", but B2 and C2 aren't red: they're only bold, with a small notch. The safe blanks B1, D1, B3 and D3 look just like published counts. Spot can still be played. Should the page support high contrast?
2. **A browser that's killed loses her latest tables, without a word.** Six tables were checked, one every 14 s, and the browser was killed 5 s after she left the last. It reopened with "4 tables reviewed". Closing it normally lost nothing. README.md says that a record that can be read is never lost. Should the record outlast a crash, or should README.md name this limit?
3. **On a phone, a step and its row may not fit on the screen together.** At level 6, in a window of 390 by 664, the top three rows had scrolled out of sight by the time that "Next step" was in view. She has to scroll up and back for each step there. Should the steps stay beside the table?
