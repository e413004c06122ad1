# Hidden Cells That Leak

This page is a drill for people who review census tables before they're published. Small counts are left out of such tables for privacy, but the row and column totals can give them away. The page invents tables, so that you can practice finding those counts and protecting them. It has no server, and your record stays in your browser.

- A **blank** is a cell whose count isn't published.
- A **leak** is a blank that a reader can work out from the published counts and totals. Any other blank is *safe*.
- An **extra cell** is a published count that you hide as well, so that a leak can no longer be worked out. The extra cells that you choose for a table are your *repair*.

The page tracks three kinds of leak, and builds new tables around the one that you overlook. Over six levels, its chains of deduction grow from two steps to seven.

## Play a table

Run this in the project's folder, with Node 22.15 or later, and open http://127.0.0.1:8080.

    stet run --watch

Everyone's first table is this one. Each blank shows its name, as B1 does for column B and row 1.

| | A | B | C | D | Total |
|-|-|-|-|-|-|
| **1** | 38 | *B1* | 39 | *D1* | 90 |
| **2** | 37 | *B2* | *C2* | 18 | 61 |
| **3** | *A3* | *B3* | 66 | *D3* | 75 |
| **4** | 41 | 32 | 42 | 19 | 134 |
| **Total** | 118 | 47 | 151 | 44 | 360 |

1. **Spot** the leaks. C2 is the only blank in column C, so it must be 151 − 39 − 66 − 42 = 4. That leaves B2 alone in row 2, and A3 is alone in column A. Press C2, B2 and A3 to mark them, and then "Check my marks".
2. **Review** the answers. The page says "A clean table. You caught every leak." Press B2 to see it worked out step by step, or B1 to see that it could be anything from 6 to 13. Then press "Protect this table". ("Next table" would go straight on.)
3. **Protect** the table. Press the 39 in C1 and the 37 in A2 to hide them, and then "Check my repair". The page says "Repair accepted" and "It’s firm", since at least four numbers now fit each original blank.

Pressing a total pencils in what it leaves for its blanks, and the arrow keys move about the table. In Protect, "Hint" gives you a repair one cell at a time.

## The rules

**The rules in bold must always hold.** A *valid* table is one that has no negative count, and repeats every published count and total.

### Leaks and ranges

- **A blank leaks exactly when only one whole number from 0 up fits the published counts and totals.** The tables blank every count under 10, but a reader isn't assumed to know that.
- **Every blank that's called safe can be shown with two different values, in valid tables.**
- **A blank's range is exact: each end is shown in a valid table, and no valid table puts the blank outside it.** Review lists the ranges of the table as dealt. A checked repair, accepted or refused, lists them with your extra cells hidden, and those cells have ranges too. A leak shows its one number. No range is shown in Spot, or while you're choosing cells. If a safe blank's real count is an end of its range, its evidence says that this end is the real table.
- A blank is *narrow* if exactly two or three numbers fit. It's still safe, so marking it is a false alarm. Review lists the narrow blanks and flags them on the table, and Protect flags the same ones while you choose. Once a repair is checked, the flags are on the blanks that are narrow then, extra cells included.
- A leak's *kind* is that of its demonstration. It's *forced by zero* if any step relies on counts not being negative, a *lone blank* if one line's total gives it away at once, and otherwise a *chained subtraction*. So a leak may be forced by zero though a longer chain of subtractions would also find it. From level 5, some steps set several rows against several columns, unless the table is built around lone blanks.

### Repairs

- **Any repair that closes all the leaks is accepted,** however many cells it hides. That's so even if one of its extra cells can be worked out. The page warns of that cell, and never calls it safe.
- **An accepted repair is *firm* if no original blank is narrow after it, and otherwise *thin*.** Extra cells may be narrow. A blank that would be narrow even with every count hidden doesn't make a repair thin, though it mustn't leak. Protect and each verdict name such blanks, and say that no repair can widen them enough.
- **No firm repair has fewer cells than Protect says.** It gives that number, and the fewest cells that close the leaks. The hints lead to one of the smallest firm repairs.
- A firm repair is compared with the fewest cells for a firm one, and a thin repair with the fewest that close the leaks. "Try with fewer" is offered when yours has more than that.
- A thin verdict says that its number is for closing the leaks, and gives the fewest for a firm repair too. It names the blanks that make it thin, with their ranges. "Make it firm" goes back to choosing, with your cells kept.

### Your record and level

- **A table adds at most one score and one repair to your record, each at its first check,** even after a reload, in another tab, or when it's brought back. Your marks are scored even if your level has changed since the table was dealt. Your repair counts as firm, thin or refused, with or without hints. Whatever you skip before checking isn't counted. If a scored table comes back, Spot and Review say that your marks on it change nothing.
- A table is *clean* if you mark every leak and nothing else. A run of two clean tables raises the level, and a run of three flawed ones lowers it. A new level starts both runs afresh.
- The kind *in focus* is the one that you've missed the largest share of, over the last three tables that had it. A tie goes to the plainer kind, and with no recent misses the kinds take turns. No other kind outnumbers it in a new table.
- Repairs never affect your level, your runs or the kind in focus. Start over erases your record, with its three counts of repairs.

### Changing tables

- **The table that "Last table" brings back is exactly the one that you left, with your marks.** That's the one that you most recently left by Skip or "Next table". It opens in Spot, where you can change your marks, with no extra cells, hints or penciled totals. The table that it replaces becomes the last table, and only one is kept.
- **Pressing "Last table" changes nothing in your record.** The button is in Spot, Review and Protect. The last table outlasts a reload, and is the same in every tab. There's none, and so no button, on a first visit, or after a jump or Start over.
- **A jump to another level never drops unchecked marks, an unfinished repair or a clean table toward the next level unless you've said yes.** You can jump to any other level, and the page asks about just those that you have. Since a jump drops the last table, that includes the marks on one that you left in Spot. A repair is unfinished if it has extra cells and the page isn't showing it as accepted, whether firm or thin. There's no next level at the top.
- Cancel or Escape changes nothing, and the keyboard's focus returns to the level's button. If another tab gives you one more thing to lose meanwhile, the page asks again. Skip, "Next table" and "Last table" don't ask.
- **A double click changes the table once at most.** If a click or tap changes the table, another within half a second and 40 pixels of it is ignored, whatever it lands on. That goes for Skip, "Next table", "Last table", a level, and saying yes to a jump or to Start over. It doesn't hold back keys, or quick presses that leave the table in place, as on cells, totals and "Next step".

### Saving

- **A change that's five seconds old outlasts a killed browser,** and so does Start over. A newer one may be lost without a message, and so may one that a reload or a closed tab cut off in its first 20 ms or so. After a crash, the page may open as it was earlier, and catch up a moment later. A press in that moment is dropped. The save is `drill` in Stet's `:unsent` area, which is kept in localStorage and copied to IndexedDB, so clearing localStorage alone doesn't erase it.
- **A record that can be read is never lost unless you've agreed to erase it, and no damage to the save keeps the page from saving again.** Your next change moves unreadable text to `drill.unread`, beside the save, or its first million bytes if it's longer.
  - If the saved table, marks, repair or last table can't be read, you keep the whole record, with its counts of repairs. You get a new table for your level and focus, with no last table, and nothing is scored.
  - If the record can't be read, you start afresh. In either case the page says what was lost, to a screen reader too, until you move to another table.
  - A page that's already open when the save is damaged goes on with the drill that it has, and saves that. But if the damaged save has a readable record that the page hasn't seen, your next press takes that up, with a new table and the message.
- A sound save opens exactly as it was, with no message, even if an earlier page wrote it.
  - One from before there was a last table has none. One from before repairs were counted has none counted, and its next check counts as its table's first.
  - One in plain localStorage, where earlier pages saved, is moved by your first change. Whatever an earlier page saves after that is ignored.

### Screens, keys and speed

- On a phone of 390 by 664 or more, you can go through a demonstration without scrolling, in Review or for a checked repair. The page scrolls to it as it opens, so that each step's sentence, sum and buttons are in view with its lines and their totals. To make room, a large table's rows are shorter from Review on. In a smaller window, or for a step that's too long to fit, you may have to scroll, and the page keeps the buttons in view. Windows over 576 pixels wide get none of this.
- In high contrast (forced colors), the table takes the theme's colors. A published count is bare, a blank is outlined, and an extra cell is dashed. A blank is solid if it's marked, leaks in Protect, has just been worked out, or differs in the other table that's on show. One from an earlier step has a double outline. A step's lines are framed, with dashes if they're taken away, and a hint is a dotted ring. Protect then speaks of solid blanks, and not red ones.
- A key that's pressed with Alt, Ctrl or Meta is left to the browser. After Start over, the keyboard's focus is on the new table's instructions.
- No press should take over half a second on a dealt table, at any level.

## What's proved

The proofs are about the functions that apply the rules, and not about the page around them. **It's only tested that each button gives the right table to the right function, that the answer is shown correctly, and that your work outlasts a reload or a crash and is the same in every tab.**

The proofs hold for every table and record that the page can load. It won't load a table with more than a trillion in a cell, or a record with more recent leaks than three tables could have.

- **Leaks.** It's proved which blanks leak, and that every safe blank comes with a second valid table, none of whose counts is more than 1 from the real one (`Table.leaks`, `twin.find`, `audit`).
- **Demonstrations.** Every leak has one that reaches it, and each step gives the true values of blanks that do leak. A step is a subtraction that needs only the totals of the lines that it names, the published counts and the earlier steps' answers. Only a step that's forced by zero relies on counts not being negative (`deduction.follows`, `is_subtraction`). A demonstration isn't proved to be the shortest, and the proofs below take its kind and its number of steps on trust.
- **Ranges.** Every blank has an exact range, every number between its ends fits, and an end that's the real count comes with the real table. It's also proved which blanks are narrow (`range.of_blanks`, `is_exact`, `has_no_gaps`, `is_real_at_real_ends`).
- **Repairs.** You can hide any published count. It's proved just which repairs are accepted, which are firm, which blanks make one thin, and which can't be widened (`repair.closes_all_leaks`, `firmness.grade`, `thin_blanks`, `beyond_help`). Both of the fewest numbers are found whenever the leaks can be closed. Each comes with a repair of that size, which for the hints is a firm one, and none is smaller (`repair.smallest`, `firmness.smallest_firm`, and each one's `is_never_beaten`).
- **New tables.** Each is either invented for your level and focus, or is one of 18 spares that are kept for when 2,000 attempts all fail. An invented table has your level's size, and its longest demonstration has one step more than your level. It has a leak of the kind in focus, which no other kind outnumbers. It has at least four safe blanks, blanks just the counts under 10, and can be repaired (`generator.is_built_for`).
- **The record.** It's proved that the first check, and no other, scores a table or counts its repair, even if it's brought back, and that a repair changes only its own count (`Drill.hand_in`, `check_repair`, `is_not_scored_again`). Your marks can't change in Review or Protect, and each leak goes on the record of its kind, as caught or missed. Dealing a table or going back changes nothing in the record, so a skip breaks no run. A jump changes only the level and the runs.
- **Level and focus.** It's proved which tables are clean, and that scores move the level just as the rule says, between 1 and 6 (`progress.climbs`). An earned level and a jump both start the runs afresh. The kind in focus is proved too, apart from ties, and when the kinds take turns they move on with each scored table.
- **Asking first.** A jump changes nothing until you've agreed to lose all that it would drop, and otherwise it goes ahead (`Drill.jump_to`, `Drill.stakes`). The page takes you to have agreed to that, or to Start over, only after you've said yes. That last proof assumes Stet's experimental model of a page.
- **The last table.** It's proved which table is kept and when there's none, and that checking marks or a repair leaves it alone. It comes back in Spot with no extra cells, and with its counts, blanks, marks and the random number that chooses its names. With no last table, going back changes nothing (`Drill.deal`, `go_back`, `is_another_go`, `Drill.new`).
- **A damaged save.** A save that can be read whole is never treated as damaged. So a changed count or a misspelled field name can go unnoticed, and the page then says nothing. For any other text, you keep all of the record if one is found, and otherwise start afresh. Either way you get a new table and no last table, and no text makes this panic (`salvage.rescue`).
- **Always an answer.** Dealing a table, judging its blanks, finding their ranges, grading a repair and finding the two smallest repairs all finish, with no panic. The proofs don't cover how long that takes, or running out of memory or stack. The other proofs hold whenever the step finishes. Scoring, counting a repair and going back would panic if a lifetime count passed 2^56, which takes a save that's been edited by hand.

## What's only tested

Everything else is only tested. The page has been tried only in Chromium.

- **The definitions** of a leak, a range, a narrow blank and a firm repair are compared with a separate model, which tries every number in every blank.
- **Demonstrations and new tables.** Tests check which kind a demonstration is given, that it ends at its blank, and that none of its steps could be left out. They check that the top levels' chains and zeros have steps with several lines, that a tie for the focus goes to the plainer kind, and that the spares are as good as invented tables and all but never needed.
- **All that's drawn and written.** Page tests read back the example above, and the page's figures, sentences, lines, ranges, flags, verdicts and counts. They check where no range is shown, and that a table comes back with the same names and without its hints and pencil. They try skips, jumps, reloads, two tabs, damaged or full storage, and windows from 320 pixels wide.
- **Buttons and keys.** Tests check that a jump's question names what you'd lose, that only Start over erases the record, that no control takes a key with Alt, Ctrl or Meta, and that no button leaves the focus on nothing. They double-click each button that changes the table, in a wide window and a phone's.
- **Crashes and earlier saves.** test/crashes.py kills Chromium five seconds after each kind of change, and takes away what it had written to localStorage. A power cut hasn't been tried. Other tests open each kind of earlier save, and move one from plain localStorage.
- **Finding the record in a damaged save.** Tests draw records at random and damage the text after them, before the page opens or while it's open. In text that's no longer JSON, the record is found only if it's as this page or an earlier one wrote it, apart from spaces. test/damage.py checks that the page saves again after halves of surrogate pairs, other odd characters, and text that fills the browser's storage. The message is in an alert, but hasn't been tried with a real screen reader.
- **The phone.** A demonstration stays in view at 390 by 664, for each level and kind. That depends on the fonts, and has been tried only with those of Chromium on Linux.
- **High contrast.** test/contrast.py compares the pixels of each kind of cell and sign, in light and dark. It uses Chromium's emulation, and not a real Windows theme.
- **Speed.** In Chromium, the search for a smallest firm repair took at most 0.1 s on 120,000 tables of the top level, built around lone blanks or zeros, and less on thousands of each other level and kind. test/presses.py plays the three hardest and one with vast counts, where the slowest press took from 0.1 to 0.3 s on a slow, shared machine. A table that's been edited into a save by hand may take far longer.

## The code

The page is written in Stet, whose pages are experimental.

    stet prove             # proves the claims
    stet test              # runs the tests, some of them in Chromium
    stet test --scripts    # also runs the scripts in test/, on the built site
    stet release           # writes the site to site/dist

A name with no folder is in site/src, where x.tests tests x.stet, and x.css styles it.

| Files | What they do |
|-|-|
| shape, table | Define a table, and what it is to leak |
| twin, balance | Decide whether a blank leaks, and prove it |
| deduction, planner, audit | Find and carry out the demonstrations |
| range | Finds a blank's range, and what would widen it |
| repair, firmness | Judge and grade a repair, and find the smallest ones |
| site/src/proofs/ | Holds the longer lemmas of deduction, planner, range and repair |
| level, draft, generator, spares, names | Invent tables |
| score, progress, round, drill | Keep the record, the stages of a round and the last table |
| scene, wording, cursor | Work out what to show |
| trainee | Turns each press into a change to the drill |
| save, salvage | Keep the drill in the browser, and rescue the record from a damaged save |
| verdicts, viewing | Hold what the rules say of the table, and the evidence and help on show |
| attention, contrast, double_click | Move the scroll and focus, follow the contrast theme, and drop a second click |
| phone, site/phone.css | Lay the page out for a phone, and keep a demonstration in view |
| app and the other views, site/style.css | Draw the page |
| pages.tests, stored.tests, samples.tests, model.tests | Give the tests their helpers, saves, tables and slow model |
| damage.tests, keyboard.tests | Test damaged saves and the keyboard, across the page |
| test/chromium.py | Drives the built site in Chromium, for the scripts beside it |
| test/contrast.py, test/crashes.py, test/damage.py, test/presses.py | Test high contrast, crashes, odd damage and speed |
| proofs/, saved/ | Hold the proofs that Stet has found, and its record of the saved types |

The page uses Stet's look, icons, tabs, dialog and list_keys. It leaves extra/data_table and its grid, which are for lists of records to sort, filter and edit. This table is a fixed cross-tabulation with totals on two sides, and needs cells of a known size so that lines can be drawn over it. The ranges are just a name and a value each, which fit two to a line on a phone, where a data table would give each its own card. It leaves toasts and tooltips too, since each message belongs beside the table for as long as it applies, and shortcuts, since the only keys are the table's arrows.
