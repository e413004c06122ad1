/*
 * All of the page's layout for a phone. Its main job is to keep a demonstration's step in view with
 * the figures that it uses, in a window of 390 by 664. Four things do that, and only together:
 *
 *   1. The sheet ends with its figures, and the step's card comes as near below them as it can.
 *   2. The card has a steady height, by --step-height.
 *   3. The table's rows share the rest of the window, by --height-besides-rows.
 *   4. src/phone.stet scrolls to the figures and then to the card, which shows both if they fit.
 *
 * After changing any of them, run `stet test site/src/phone.tests`.
 *
 * The sheets in src/ are loaded after this one, so each rule is nested, to be the more specific.
 */

/* A phone is a window up to 576 pixels wide. src/phone.stet has this query too, so change both. */
@media (max-width: 36rem) {
  :root {
    /*
     * Room for a step's sentence and sum: six lines and one. A shorter step is given as much, so
     * that "Next step" stays under her thumb. It comes to 8.75rem of --height-besides-rows.
     */
    --step-height: 7.4lh;

    /*
     * All that has to be in view besides the rows of counts and totals. If one of these grows, add
     * as much here, or the top rows will scroll out of sight. In rem, they're about:
     *
     *   2.3   the table's headings
     *   0.65  the foot of the sheet, and the gap below it
     *   4.65  the panel's tabs and its headline
     *   8.75  --step-height
     *   4.75  the rest of the card: its title, its buttons and its padding
     *   1.65  to spare, as for a headline that takes two lines
     */
    --height-besides-rows: 22.75rem;
  }

  /* From Review on, the figures end the sheet, and leave room in the window for a step below. */
  .desk .sheet.is-answered {
    /* The totals are one more row. A row is never under 2rem, nor taller than it is in Spot. */
    --row-height: clamp(2rem, (100svh - var(--height-besides-rows)) / (var(--rows) + 1), 2.6rem);
    --cell-gap: calc(var(--row-height) * 0.2);
    display: flex;
    flex-direction: column;
    padding-bottom: 0.25rem;

    .grid { order: 1 }
    table { margin: 0 }
    footer { margin: 0 0 0.4rem }
    thead :is(th, td) { height: 2.3rem; line-height: 1.3 }
  }

  /* A demonstration comes straight after the headline, ahead of any news of her level. */
  .desk:has(.step) {
    gap: 0.4rem;

    .panel { padding: 0 0.5rem 1rem }
    .panel-body { gap: 0.5rem; padding-top: 0.5rem }
    .panel-body > h2 { order: -1; font-size: 1rem }
    .evidence { order: -1; gap: 0.25rem; padding: 0.4rem 0.6rem 0.5rem }
    .evidence h3 { font-size: 1rem }
    .sum { font-size: 0.85rem }

    /* --step-height is in lines of this size. A step that's last in its card has no buttons. */
    .step { align-content: start; gap: 0.25rem; font-size: 0.875rem; line-height: 1.35 }
    .step:not(:last-child) { min-height: var(--step-height) }
    .step:not(:last-child) .reason { min-height: 0 }
  }

  /* The rest only fits the page to a narrow window. */
  body .page { padding: 0.75rem 0.5rem 2rem }
  .desk .panel { padding: 0.75rem 1rem 1rem }

  .desk .sheet {
    --label-width: 4.4rem;
    --row-height: 2.6rem;
    --figure-size: 0.88rem;
    --heading-size: 0.66rem;
    padding: 0.9rem 0.4rem 0.7rem;

    header, footer { padding-inline: 0.4rem }
    header p { font-size: 0.62rem }
    header h2 { margin-bottom: 0.2rem; font-size: 1.15rem }
    th small { font-size: var(--heading-size) }
    tbody small { margin-inline: 0 }
    .stamp { top: -0.7rem; right: 0.5rem; background: var(--paper); font-size: 0.9rem; opacity: 1 }
    .cell { width: 88% }
    .cell.is-name { font-size: 0.7rem }
    .shift { margin-top: 0.5rem; font-size: 0.55rem }

    /* The signs stay above the figure, however short the cell is. */
    .cell .seal { top: calc(50% - 1.3rem); right: -0.1rem; width: 0.9rem; height: 0.9rem }
    .cell .narrow-flag { top: calc(50% - 1.3rem); left: -0.05rem; width: 0.75rem; height: 0.75rem }
  }
}
