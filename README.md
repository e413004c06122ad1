# Hidden Cells That Leak

A drill for census table reviewers. Small counts are blanked out for privacy, but the row and column totals can give them away. The page invents a table, and you take it through three parts:

1. **Spot.** Press each blank that can still be worked out. Pressing a total pencils in what it leaves for its blanks.
2. **Review.** A leak is demonstrated step by step on the table. A safe blank is shown with two values, in two tables that have the same published figures.
3. **Protect.** Hide extra cells until the leaks are closed. There are hints, and a fewest number of cells to aim for.

The page tracks three kinds of leak, builds new tables around the one that you overlook, and lengthens the chains from two steps to seven as you improve. The arrow keys move about the table. Your record stays in your browser, and there's no server.

    stet run --watch    # serves it at http://127.0.0.1:8080, with Node 22.15 or later
    stet prove          # proves the claims
    stet test           # runs the tests, a few of them in Chromium
    stet release        # writes the site to site/dist

It's written in Stet, whose pages are experimental. It has been tried only in Chromium.

## A question that the brief leaves open

Does a repair fail if one of its *extra* cells can be worked out? Here it doesn't. Those counts were fit to publish, so a repair is accepted once none of the original blanks leaks. The page then says that hiding such a cell protects nothing, and never calls it safe.

## The rules

- **A blank leaks exactly when only one whole number from 0 up fits the published counts and totals.** The tables blank every count under 10, but a reader isn't assumed to know that.
- **Every blank that's called safe can be shown with two different values, in valid tables.**
- **Any repair that closes all the leaks is accepted,** however many cells it hides.
- A leak's kind is that of its demonstration. It's *forced by zero* if any step relies on counts not being negative, a *lone blank* if one line's total gives it away at once, and otherwise a *chained subtraction*. From level 5, some steps set several rows against several columns.
- A table is clean if you mark every leak and nothing else. Two clean tables in a row raise the level, and three flawed ones lower it. You can also jump to any level. Repairs and tables that you skip before checking aren't scored.
- The kind in focus is the one that you've missed the largest share of, over the last three tables that had it. No other kind outnumbers it in a new table. With no recent misses, the kinds take turns.

## What's proved

These hold for every table, whenever the code returns an answer. That it always returns one is only tested.

- A blank is judged a leak if, and only if, every way to fill in the table that fits the published figures puts the same number there (`Table.leaks`, `twin.find`, `audit`).
- Each safe verdict comes with a second table that has no negative count, repeats every published count and total, and differs in that blank.
- Each step of a demonstration names only blanks that do leak, and gives their true values. That a demonstration reaches its blank is checked on every call.
- A repair passes if, and only if, none of the original blanks leaks once its cells are hidden (`repair.closes_all_leaks`).
- A table counts as clean exactly when the marks are the blanks that were judged to leak.
- Handing in a table adds one to the count of tables, and handing it in again doesn't. Pressing a blank after that changes no mark.
- Scoring a table moves the level by at most one: up only if it was clean, and down only if it wasn't.
- Given the three recent tallies, the kind that's picked has the largest share of misses. Keeping those tallies is only tested.

## What's only tested

- The definition of a leak, against a separate model that tries every number in every blank.
- That each leak gets a demonstration and the right kind.
- That a new table has its level's chain length and its focus, and can be repaired.
- That no repair is smaller than the one that the page calls smallest, by trying all the smaller ones on small tables. That it closes the leaks is checked on every call.
- When the level changes, and all that's drawn and written. Page tests read back the figures, sums, sentences and lines, and try reloads, two tabs, damaged or full storage, the keyboard and a phone's screen.

## The code

It's all in site/src.

| Files | What they do |
|-|-|
| shape, table | Define a table, and what it is to leak |
| twin, balance | Decide whether a blank leaks, and prove it |
| deduction, planner, audit | Find and carry out the demonstrations |
| repair | Judges a repair, and finds the smallest |
| level, draft, generator, names | Invent tables |
| score, progress, round, drill | Keep the record and the stages of a round |
| scene, wording, cursor | Work out what to show |
| trainee, viewing | Hold the page's state |
| app and the rest | Draw it |

The page uses Stet's look, icons, tabs, dialog and list_keys. It leaves extra/data_table and its grid, which are for lists of records to sort, filter and edit. This table is a fixed cross-tabulation with totals on two sides, and needs cells of a known size so that lines can be drawn over it. It leaves toasts and tooltips too, since each message belongs beside the table for as long as it applies, and shortcuts, since the only keys are the table's arrows.
