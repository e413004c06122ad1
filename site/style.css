@import "stet/look";
@import "./phone.css";

@palette { color: #27508f; gray: warm; buttons: ink }

:root {
  --font-heading: "Iowan Old Style", Charter, Georgia, "Liberation Serif", serif;
  --font-figures: ui-monospace, "SF Mono", Menlo, Consolas, "DejaVu Sans Mono", monospace;
  --font-size: 15.5px;
  --radius: 6px;
  --desk: light-dark(#ebe4d3, #1b1a18);
  --panel: light-dark(#f7f3e8, #262421);
  --rule: light-dark(#d3c9b2, #45413a);
  --paper: #fffdf6;
  --bar: #1d1c1a;

  /* Each of these inks means one thing, on the sheet and beside it. */
  --leak: light-dark(#bf2e1f, #ff9484);
  --safe: light-dark(#1b6e4a, #74d3a4);
  --doubt: light-dark(#8f5a00, #f0b95a);
  --pencil: light-dark(#27508f, #9dbdf0);
}

html, body { background: var(--desk) }
h1, h2, h3 { font-family: var(--font-heading); letter-spacing: -0.01em }

.page { max-width: 76rem; margin-inline: auto; padding: 1.25rem 1.5rem 3rem }

.masthead {
  display: flex;
  flex-wrap: wrap;
  align-items: end;
  justify-content: space-between;
  gap: 0.75rem 2rem;
  margin-bottom: 1.25rem;

  h1 { font-size: clamp(1.6rem, 4vw, 2.2rem); line-height: 1.2 }
  em { color: var(--leak) }
  hgroup p { color: var(--muted-foreground) }
}

.redacted {
  padding-inline: 0.2em;
  border-radius: 3px;
  background: var(--foreground);
  color: var(--desk);
}

.desk {
  display: grid;
  grid-template-columns: minmax(0, 1fr) 26rem;
  align-items: start;
  gap: 1.5rem;
}

/* On a phone, the tabs and the headline count toward --height-besides-rows, in phone.css. */
.panel {
  padding: 0.6rem 1.5rem 1.5rem;
  border: 1px solid var(--rule);
  border-radius: 10px;
  background: var(--panel);

  h2, p { margin: 0 }
  h2 { font-size: 1.45rem; line-height: 1.2 }
  footer { display: flex; flex-wrap: wrap; gap: 0.5rem; margin-top: 0.25rem }
}

.panel-body { display: grid; gap: 0.9rem; margin: 0; padding-top: 1rem }
.panel [role=tab] { flex: 1; justify-content: center }

.hint { color: var(--doubt); font-weight: 600 }
[data-grade=firm] strong { color: var(--safe) }
[data-grade=thin] strong { color: var(--doubt) }
.tally { padding: 0.6rem 0.8rem; border: 1px dashed var(--rule); border-radius: var(--radius) }

.outcomes { display: grid; grid-template-columns: auto 1fr; gap: 0.4rem 0.9rem; margin: 0 }
.outcomes dt { display: flex; align-items: center; gap: 0.45rem; height: 1.9rem; color: inherit }

.chips { display: flex; flex-wrap: wrap; gap: 0.3rem; margin: 0 }
.chips button { padding-inline: 0.5rem; font-family: var(--font-figures) }
.chips [aria-pressed=true] { background: var(--foreground); color: var(--background) }

.seal {
  display: grid;
  place-items: center;
  width: 1.2rem;
  height: 1.2rem;
  border-radius: 50%;
  color: white;

  svg { width: 65%; height: 65%; stroke-width: 3.5 }
  &[data-outcome=caught] { background: #1b7a50 }
  &[data-outcome=missed] { background: #bf2e1f; svg { fill: white } }
  &[data-outcome=false_alarm] { background: #b06f00 }
  &[data-outcome=rightly_left] { background: #7a7364 }
}

@media (forced-colors: active) {
  .seal[data-outcome] { border: 1px solid; background: Canvas; color: CanvasText }
  .seal[data-outcome=missed] svg { fill: CanvasText }
}

@media (max-width: 62rem) {
  .desk { grid-template-columns: minmax(0, 1fr); gap: 0.75rem }
}
