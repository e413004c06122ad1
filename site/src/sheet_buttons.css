/* The sizes for a phone are in ../phone.css. */
.total {
  position: relative;
  display: grid;
  place-content: center;
  justify-items: center;
  gap: 0;
  width: 100%;
  height: 100%;
  padding: 0;
  background: none;
  color: inherit;
  font: inherit;
  font-weight: 700;
  line-height: 1.1;
}

.total:hover { color: var(--pencil) }

.leftover {
  margin: 0;
  color: var(--pencil);
  font: italic 600 0.75em / 1.1 var(--font-heading);
  white-space: nowrap;
}

.cell {
  position: relative;
  z-index: 2;
  display: grid;
  place-items: center;
  width: min(80%, 4rem);
  height: min(var(--row-height) - var(--cell-gap), 2.5rem);
  min-height: 0;
  margin: auto;
  padding: 0;
  border-radius: 4px;
  color: inherit;
  font: inherit;
  opacity: 1;
  transition: background-color 0.2s, color 0.2s, box-shadow 0.2s;
}

.cell[aria-disabled=true] { cursor: default }
.cell[data-ink=published] { background: none }

.cell[data-ink=published]:not([aria-disabled=true]):hover {
  box-shadow: inset 0 0 0 2px var(--pencil);
}

.cell.is-name { font-size: 0.8rem }
.cell[data-ink=blank] { background: var(--bar); color: #c9c3b4 }
.cell[data-ink=blank]:hover { background: #45413a }
.cell[data-ink=marked] { background: var(--leak); color: white; font-weight: 700 }

.cell[data-ink=known] {
  background: #fde9e4;
  color: var(--leak);
  font-weight: 700;
  box-shadow: inset 0 0 0 2px var(--leak);
}

.cell[data-ink=extra] {
  background: var(--pencil);
  color: white;
  outline: 1px dashed #fffa;
  outline-offset: -4px;
}

.cell[data-ink=just_found], .cell[data-ink=leaking] {
  background: var(--leak);
  color: white;
  font-weight: 700;
}

.cell[data-ink=peeked] { background: var(--bar); color: #e9e3d2 }
.cell[data-ink=on_loop] { background: var(--safe); color: white; font-weight: 700 }

.cell.on-show::before {
  content: "";
  position: absolute;
  inset: -4px;
  border: 2px solid var(--bar);
  border-radius: 7px;
}

.cell.hinted::before {
  content: "";
  position: absolute;
  inset: -4px;
  border: 3px dashed #d99000;
  border-radius: 7px;
}

.cell:focus-visible { outline: 3px solid var(--pencil); outline-offset: 3px }

.cell :global(.seal) {
  position: absolute;
  top: -0.45rem;
  right: -0.45rem;
  box-shadow: 0 0 0 2px var(--paper);
}

.cell :global(.narrow-flag) {
  position: absolute;
  top: -0.45rem;
  left: -0.45rem;
  box-shadow: 0 0 0 1px var(--bar);
}

.shift {
  position: absolute;
  z-index: 3;
  top: 50%;
  left: max(50% - 2.5rem, -0.1rem);
  margin-top: 0.45rem;
  padding-inline: 0.25rem;
  border: 1px solid var(--safe);
  border-radius: 1rem;
  background: var(--paper);
  color: var(--safe);
  font-size: 0.68rem;
  font-weight: 700;
}

/* A red blank drips, so that it differs by more than its color. */
.cell[data-ink=marked]::after, .cell[data-ink=leaking]::after {
  content: "";
  position: absolute;
  right: 22%;
  bottom: -0.55rem;
  width: 0.55rem;
  height: 0.55rem;
  border-radius: 0 50% 50% 50%;
  background: var(--leak);
  rotate: 45deg;
  animation: drip 0.35s ease-out;
}

@keyframes drip { from { translate: 0 -0.6rem } }

@media (prefers-reduced-motion: reduce) {
  .cell[data-ink]::after { animation: none }
}

/* A contrast theme has no red or green, so the inks differ by their fill and their border. */
@media (forced-colors: active) {
  .cell[data-ink], .cell[data-ink]:hover {
    forced-color-adjust: none;
    border: var(--edge, 0);
    background: var(--fill, Canvas);
    color: var(--print, CanvasText);
    box-shadow: none;
  }
  .cell[data-ink=blank], .cell[data-ink=peeked] { --edge: 2px solid }
  .cell[data-ink=known] { --edge: 5px double }
  .cell[data-ink=extra] { --edge: 3px dashed }
  .cell[data-ink=extra]:not(:focus-visible) { outline: none }
  .cell:is([data-ink=marked], [data-ink=leaking], [data-ink=just_found], [data-ink=on_loop]) {
    --fill: CanvasText;
    --print: Canvas;
  }

  /* A ring is measured from inside the border, and has to clear the widest. */
  .cell.on-show::before { inset: -6px; border: 2px solid Highlight }
  .cell.hinted::before { inset: -8px; border: 4px dotted Highlight }
}
