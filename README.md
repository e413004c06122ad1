# Hidden Cells That Leak

A drill for census table reviewers. Small counts are blanked out for privacy, but the row and column totals can give them away. The page invents a table, and you take it through three parts:

1. **Spot.** Press each blank that can still be worked out. Pressing a total pencils in what it leaves for its blanks.
2. **Review.** A leak is demonstrated step by step on the table. A safe blank is shown with two values, and with the least and the greatest that it could hold, in tables that have the same published figures. You can go on to Protect, or straight to the next table.
3. **Protect.** Hide extra cells until the leaks are closed, and no blank is left with only two or three values. There are hints, and a fewest number of cells to aim for.

The page tracks three kinds of leak, builds new tables around the one that you overlook, and lengthens the chains from two steps to seven as you improve. "Last table" brings back the one that you've just left. The arrow keys move about the table. Your record stays in your browser, and there's no server.

    stet run --watch       # serves it at http://127.0.0.1:8080, with Node 22.15 or later
    stet prove             # proves the claims
    stet test              # runs the tests, a few of them in Chromium
    stet test --scripts    # also runs the scripts in test/, on the built site
    stet release           # writes the site to site/dist

It's written in Stet, whose pages are experimental. It has been tried only in Chromium.

## The rules

- **A blank leaks exactly when only one whole number from 0 up fits the published counts and totals.** The tables blank every count under 10, but a reader isn't assumed to know that.
- **Every blank that's called safe can be shown with two different values, in valid tables.**
- **Any repair that closes all the leaks is accepted,** however many cells it hides. That's so even if one of its extra cells can be worked out. The page warns of that cell, and never calls it safe.
- **A blank's range is exact: each end is shown in a valid table, and no valid table puts the blank outside it.** Review lists the ranges of the table as dealt. A checked repair, accepted or refused, lists them with your extra cells hidden, and those cells have ranges too. A leak shows its one number. No range is shown in Spot, or while you're choosing cells. If a safe blank's real count is an end of its range, its evidence says that this end is the real table.
- A blank is *narrow* if exactly two or three numbers fit. It's still safe, and marking it is still a false alarm. Review lists the narrow blanks and flags them on the table, and Protect flags the same ones while you choose. Once a repair is checked, the flags are on the blanks that are narrow then, extra cells included.
- **An accepted repair is *firm* if no original blank is narrow after it, and otherwise *thin*.** Extra cells may be narrow. A blank that would be narrow even with every count hidden doesn't make a repair thin, though it mustn't leak. Protect and each verdict name such blanks, and say that no repair can widen them enough.
- Protect gives the fewest cells that close the leaks, and the fewest for a firm repair. **No firm repair has fewer cells than it says.** The hints lead to one of the smallest firm repairs. A firm repair is compared with the fewest for a firm one, and a thin repair with the fewest that close the leaks. "Try with fewer" is offered when yours has more than that. A thin verdict says that its number is for closing the leaks, and gives the fewest for a firm repair too. It names the blanks that make it thin, with their ranges, and "Make it firm" goes back to choosing with your cells kept.
- The first repair that you have checked on a table goes on your record as firm, thin or refused, with or without hints. **Each table adds at most one repair to the record,** even after a reload, in another tab, or when it's brought back. A skipped repair isn't counted, and repairs never affect your level, runs or focus. Start over erases the three counts, and a damaged table doesn't.
- A leak's kind is that of its demonstration. It's *forced by zero* if any step relies on counts not being negative, a *lone blank* if one line's total gives it away at once, and otherwise a *chained subtraction*. So a leak may be forced by zero though a longer chain of subtractions would also find it. From level 5, some steps set several rows against several columns, unless the table is built around lone blanks.
- A table is clean if you mark every leak and nothing else. Two clean tables in a row raise the level, and three flawed ones lower it. A table that you skip before checking isn't scored.
- "Last table" is in Spot, Review and Protect, and brings back the table that you most recently left by Skip or "Next table". **The table that comes back is exactly the one that you left, with your marks.** It opens in Spot, where you can change them, with no extra cells, hints or penciled totals. The table that it replaces becomes the last table, and only one is kept. **Pressing "Last table" changes nothing in your record,** and it doesn't ask.
- **A double click changes the table once at most.** If a click or tap changes the table, another within half a second and 40 pixels of it is ignored, whatever it lands on. That goes for Skip, "Next table", "Last table", a level, and saying yes to a jump or to Start over. It doesn't hold back keys, or quick presses that leave the table in place, as on cells, totals and "Next step".
- The last table outlasts a reload, and is the same in every tab. There's none, and so no button, on a first visit, after a jump or Start over, or in a save from before there was one.
- **A table is scored only once, the first time that your marks on it are checked.** If you bring it back after that, you've seen its answers, so checking it again changes nothing in your record, and Spot and Review say so. If it comes back unscored, it's scored like any other, even if your level has changed meanwhile.
- You can jump to any other level, but **a jump never drops unchecked marks, an unfinished repair or a clean table toward the next level unless you've said yes.** The page asks if you have any of those, and names just the ones that you have. Since a jump drops the last table, that includes the marks on one that you left in Spot. A repair is unfinished if it has extra cells and the page isn't showing it as accepted, whether firm or thin, and there's no next level at the top. Cancel or Escape changes nothing, and the focus returns to the level's button. If another tab gives you one more of these to lose meanwhile, the page asks again. Skip and "Next table" don't ask.
- The kind in focus is the one that you've missed the largest share of, over the last three tables that had it. No other kind outnumbers it in a new table. With no recent misses, the kinds take turns.
- **A change that's five seconds old outlasts a killed browser,** and so does Start over. A newer one may be lost, without a message, and so may one that a reload or a closed tab cut off in its first 20 ms or so. After a crash, the page may open as it was earlier, and catch up a moment later. A press in that moment is dropped.
- **A record that can be read is never lost unless you've agreed to erase it, whatever has happened to the saved table.** If the saved table, marks, repair or last table can't be read, you keep the whole record and get a new table for your level and focus, with no last table, and nothing is scored. If the record can't be read, you start afresh. The page says which, to a screen reader too, until you move to another table. Your next change moves the unreadable text to `drill.unread`, beside the save, or its first million bytes if it's longer.
- **No damage to the save keeps the page from saving again.**
- A page that's already open when the save is damaged goes on with the drill that it has, and saves that. But if the damaged save has a readable record that the page hasn't seen, your next press takes that up, with a new table and the message.
- A sound save opens exactly as it was, with no message. One from before repairs were counted has none counted, and its next check counts as its table's first.
- The save is `drill` in Stet's `:unsent` area, which is kept in localStorage and copied to IndexedDB, so clearing localStorage alone doesn't erase it. Earlier pages used plain localStorage. Such a save is moved by your first change, and whatever an earlier page saves after that is ignored.
- On a phone of 390 by 664 or more, you can go through a demonstration without scrolling, in Review or for a checked repair. The page scrolls to it as it opens, so that each step's sentence, sum and buttons are in view with its lines and their totals. To make room, a large table's rows are shorter from Review on. In a smaller window, or for a step that's too long to fit, you may have to scroll, and the page keeps the buttons in view. Windows over 576 pixels wide get none of this.
- In high contrast (forced colors), the table takes the theme's colors. A published count is bare, a blank is outlined, and an extra cell is dashed. A blank is solid if it's marked, leaks in Protect, has just been worked out, or differs in the other table that's on show. One from an earlier step has a double outline. A step's lines are framed, with dashes if they're taken away, and a hint is a dotted ring. Protect then speaks of solid blanks, and not red ones.
- No press should take over half a second on a dealt table, at any level.
- A key that's pressed with Alt, Ctrl or Meta is left to the browser. After Start over, the focus is on the new table's instructions.

## What's proved

The proofs are about the rules, and not the page around them. **That each button gives the right table to the right rule, that the answer is shown correctly, and that your work outlasts a reload or a crash and is the same in every tab are only tested.**

They hold for every table and every record that the page can load. It won't load a table with more than a trillion in a cell, or a record with more recent leaks than three tables could have. Below, a *valid* table is one that has no negative count, and repeats every published count and total.

**Leaks**

- A blank is judged a leak if, and only if, every valid table has the same number there (`Table.leaks`, `twin.find`, `audit`).
- Every safe blank comes with a second valid table that has another number there. None of its counts is more than 1 from the real one.
- Every leak has a demonstration that reaches it. Each step works out only blanks that do leak, and gives their true values.
- Each step is a subtraction that needs only the totals of the lines that it names, the published counts and the earlier steps' answers. Only a step that's forced by zero relies on counts not being negative (`deduction.follows`, `is_subtraction`).
- A leak's kind is only tested, and its demonstration isn't proved to be the shortest. The proofs below take the kinds and the numbers of steps on trust.

**Ranges**

- Every blank has a range. Each end comes with a valid table, and no valid table puts the blank outside the range (`range.of_blanks`, `is_exact`).
- If an end is the blank's real count, its table is the real one (`range.is_real_at_real_ends`).
- Every number between the ends fits too (`range.has_no_gaps`). A blank is called narrow if, and only if, just two or three numbers fit.

**Repairs**

- You can hide any published count. A repair is accepted if, and only if, no original blank leaks after it (`repair.closes_all_leaks`).
- An accepted repair is thin if it leaves an original blank narrow, and otherwise it's firm. A blank that would be narrow even with every count hidden doesn't count. The list of blanks that make it thin is exact (`firmness.grade`, `thin_blanks`, `beyond_help`).
- The fewest cells that close the leaks is right: some accepted repair hides that many, and none hides fewer (`repair.smallest`, `is_never_beaten`).
- So is the fewest for a firm repair, and the repair that the hints come from is a firm one of that size (`firmness.smallest_firm`, `is_never_beaten`). Both numbers are found whenever the leaks can be closed.

**New tables**

- Every new table is either invented for your level and focus, or is one of 18 spares that are kept for when 2,000 attempts all fail.
- An invented table has your level's size, and its longest demonstration has one step more than your level. It has a leak of the kind in focus, and no other kind outnumbers that one. It has at least four safe blanks, blanks just the counts under 10, and can be repaired (`generator.is_built_for`).
- That the spares are as good, and are all but never needed, is only tested.

**The record**

- A table is scored the first time that your marks on it are checked. It's clean exactly when you marked every blank that leaks and no other. Each leak goes on the record of its kind, as caught or missed.
- It's never scored again. Your marks can't change in Review or Protect, and if you bring the table back, checking it again changes nothing in the record (`Drill.hand_in`, `is_not_scored_again`).
- Two clean tables in a row raise the level, three flawed ones lower it, and no other score moves it. It stays between 1 and 6. A new level starts both runs afresh, whether you earned it or jumped to it (`progress.climbs`).
- The first repair that's checked on a table adds one to your count of firm, thin or refused repairs, and changes nothing else in the record. Later repairs of that table add nothing, even if you leave it and bring it back (`Drill.check_repair`).
- Dealing another table changes nothing in the record, so a skip isn't scored and breaks no run. A jump changes only the record's level and runs.
- The kind in focus is the one that you've missed the largest share of, over the last three tables that had it. With no such misses, the kinds take turns, moving on each time that a table is scored.

**Asking first**

- A jump changes nothing until you've agreed to lose all that it would drop: unchecked marks on this table or the last, an unfinished repair, and a clean table toward the next level. Once you have, or if there's nothing to lose, it goes ahead (`Drill.jump_to`, `Drill.stakes`).
- The page takes you to have agreed to that, or to Start over, only after you've said yes. This proof assumes Stet's experimental model of a page. That the question names what you'd lose, and that no other button erases the record, are only tested.

**The last table**

- When another table is dealt, the one that you left becomes the last table, just as it was. Checking your marks or a repair leaves the last table alone. There's none in a new drill, or after a jump (`Drill.deal`, `Drill.new`, `Drill.jump_to`).
- Going back gives you the last table's counts, blanks and marks, in Spot with no extra cells. The table that it replaces becomes the last table (`Drill.go_back`, `is_another_go`).
- Going back changes nothing in the record. With no last table, it changes nothing at all.
- The table keeps the random number that chooses its title and names. That they look the same, and that its hints and pencil are gone, are only tested.

**A damaged save**

- A save that can be read whole is never treated as damaged. That includes some that are damaged: a changed count, or a misspelled field name, can go unnoticed, and the page then says nothing.
- For any other save, you keep all of the record if one is found in it, and otherwise you start afresh. Either way you get a new table for your level and focus, and no last table. No text makes this panic (`salvage.rescue`).
- Finding the record in a damaged save is only tested.

**Always an answer**

- Dealing a table, judging its blanks, finding their ranges, grading a repair, and finding the two smallest repairs all finish, with no panic. The proofs don't cover how long that takes, or running out of memory or stack.
- The other proofs hold whenever the step finishes. Scoring, counting a repair and going back would panic if a lifetime count passed 2^56, which takes a save that's been edited by hand.

## What's only tested

- The definitions of a leak, a range, a narrow blank and a firm repair, against a separate model that tries every number in every blank.
- That no press takes over half a second. In Chromium, the search for a smallest firm repair took at most 0.1 s on 120,000 tables of the top level, built around lone blanks or zeros, and less on thousands of each other level and kind. test/presses.py plays the three hardest on the built site, where the slowest press took from 0.1 to 0.3 s on a slow, shared machine. A table that's been edited into a save by hand may take far longer.
- That each kind of change outlasts a crash. test/crashes.py kills Chromium five seconds after each, and takes away what it had written to localStorage. A power cut hasn't been tried.
- That a save from plain localStorage opens as it was, and is moved. That one from before there was a last table opens as it was. That one from before repairs were counted does too, and that its record is found in damaged text.
- Which kind a demonstration is given, that it ends at its blank, and that none of its steps could be left out.
- That the top levels' chains and zeros have steps with several lines, and that a spare is all but never needed.
- That a record outlasts damage to the text after it, on drawn records and drawn damage, done before the page opens or while it's open. In text that's no longer JSON, the record is found only if it's as the page wrote it, apart from spaces.
- That the page saves again after damage. test/damage.py tries halves of surrogate pairs, other odd characters, and text that fills the browser's storage.
- That each kind of cell and each sign on the table can be told apart in light and dark contrast. test/contrast.py compares their pixels, with Chromium's emulation and not a real Windows theme.
- That a demonstration stays in view at 390 by 664, for each level and kind. That depends on the fonts, and has been tried only with those of Chromium on Linux.
- That a double click counts once, on each button that changes the table, in a wide window and a phone's.
- That no control takes a key with Alt, Ctrl or Meta, and that no button leaves the focus on nothing. The message about a damaged save is in an alert, but hasn't been tried with a real screen reader.
- That a tie for the focus goes to the plainer kind.
- That each button calls the right rule, and all that's drawn and written. Page tests read back the figures, sums, sentences and lines, the ranges and the tables at their ends, the narrow flags, the verdict on a repair, the fewest numbers of cells and the three counts. They check where no range is shown. They try skips, going back, jumps, reloads, two tabs, damaged or full storage, the keyboard, and windows from 320 pixels wide.

## The code

It's all in site/src.

| Files | What they do |
|-|-|
| shape, table | Define a table, and what it is to leak |
| twin, balance | Decide whether a blank leaks, and prove it |
| deduction, planner, audit | Find and carry out the demonstrations |
| range | Finds a blank's range, and what would widen it |
| repair | Judges a repair, and finds the smallest |
| firmness | Grades a repair, and finds the smallest firm one |
| level, draft, generator, spares, names | Invent tables |
| score, progress, round, drill | Keep the record, the stages of a round and the last table |
| scene, wording, cursor | Work out what to show |
| salvage | Rescues the record from a damaged save |
| trainee, viewing | Hold the page's state |
| double_click | Drops the second half of a double click |
| proofs/ | Hold the longer lemmas of deduction, planner, range and repair |
| app and the rest | Draw it |

The page uses Stet's look, icons, tabs, dialog and list_keys. It leaves extra/data_table and its grid, which are for lists of records to sort, filter and edit. This table is a fixed cross-tabulation with totals on two sides, and needs cells of a known size so that lines can be drawn over it. The ranges are just a name and a value each, which fit two to a line on a phone, where a data table would give each its own card. It leaves toasts and tooltips too, since each message belongs beside the table for as long as it applies, and shortcuts, since the only keys are the table's arrows.
