/* The sheet is paper in dark mode too. Its cells have fixed sizes, so that lines can be drawn over them. */
.sheet {
  --label-width: 7.5rem;
  --row-height: clamp(2.9rem, 21rem / var(--rows), 4.25rem);
  --figure-size: 1.2rem;
  position: relative;
  padding: 1.5rem 1.75rem 1.1rem;
  border-radius: 3px;
  background: var(--paper);
  color: var(--bar);
  box-shadow: 0 1px 2px #0003, 0 14px 30px -14px #0005;
}

header p { color: #6b6557; font-size: 0.72rem; letter-spacing: 0.12em; text-transform: uppercase }
header h2 { margin: 0.15rem 0 0.8rem; font-size: 1.45rem; line-height: 1.2 }
footer { display: flex; flex-wrap: wrap; justify-content: space-between; gap: 0 1rem; margin-top: 0.75rem; color: #6b6557; font-size: 0.82rem }
footer p { margin: 0 }
footer button { font-size: inherit }

.grid { position: relative }

.overlay {
  position: absolute;
  right: 0;
  bottom: 0;
  width: calc(100% - var(--label-width));
  height: calc((var(--rows) + 1) * var(--row-height));
  mix-blend-mode: multiply;
  pointer-events: none;
}

[data-band=added] { fill: #ffd83d; opacity: 0.38 }
[data-band=taken] { fill: #6db4ff; opacity: 0.3 }
line { stroke: var(--leak); stroke-width: 6px; opacity: 0.35; vector-effect: non-scaling-stroke }
.is-loop line { stroke: #27a56c; opacity: 0.3 }

table { display: table; width: 100%; table-layout: fixed; border-collapse: separate; border-spacing: 0 }
tr { background: none }
th, td { height: var(--row-height); padding: 0; border: 0; color: inherit; text-align: center; vertical-align: middle }
th { font-size: 0.92rem; font-weight: 600; white-space: nowrap }
th small { color: #7a7364; font: 0.72rem var(--font-figures) }
td { position: relative; font: var(--figure-size) var(--font-figures) }

.corner { width: var(--label-width) }
thead th, thead td { height: 2.9rem; padding-bottom: 0.3rem; vertical-align: bottom; box-shadow: inset 0 -2px var(--bar) }
thead small { display: block }
tbody th, tfoot th { text-align: start }
tbody small { margin-inline: 0.2rem 0.55rem }
tbody th, tbody td { box-shadow: inset 0 -1px #e9e3d2 }
tbody .total { box-shadow: inset 0 -1px #e9e3d2, inset 1px 0 var(--bar) }
tfoot th, tfoot td { box-shadow: inset 0 1px var(--bar), inset 0 -2px var(--bar) }
.total, .grand { font-weight: 700 }
.grand { color: #7a7364 }

.total button {
  position: relative;
  display: grid;
  place-content: center;
  justify-items: center;
  gap: 0;
  width: 100%;
  height: 100%;
  padding: 0;
  background: none;
  color: inherit;
  font: inherit;
  line-height: 1.1;
}

.total button:hover { color: var(--pencil) }
.leftover { margin: 0; color: var(--pencil); font: italic 600 0.75em / 1.1 var(--font-heading); white-space: nowrap }

.cell {
  position: relative;
  z-index: 2;
  display: grid;
  place-items: center;
  width: min(80%, 4rem);
  height: min(var(--row-height) - 0.7rem, 2.5rem);
  min-height: 0;
  margin: auto;
  padding: 0;
  border-radius: 4px;
  color: inherit;
  font: inherit;
  opacity: 1;
  transition: background-color 0.2s, color 0.2s, box-shadow 0.2s;
}

.cell[aria-disabled=true] { cursor: default }
.cell[data-ink=published] { background: none }
.cell[data-ink=published]:not([aria-disabled=true]):hover { box-shadow: inset 0 0 0 2px var(--pencil) }
.cell[data-ink=blank], .cell[data-ink=marked] { font-size: 0.8rem }
.cell[data-ink=blank] { background: var(--bar); color: #c9c3b4 }
.cell[data-ink=blank]:hover { background: #45413a }
.cell[data-ink=marked] { background: var(--leak); color: white; font-weight: 700 }
.cell[data-ink=known] { background: #fde9e4; color: var(--leak); font-weight: 700; box-shadow: inset 0 0 0 2px var(--leak) }
.cell[data-ink=extra] { background: var(--pencil); color: white; outline: 1px dashed #fffa; outline-offset: -4px }
.cell[data-ink=just_found], .cell[data-ink=leaking] { background: var(--leak); color: white; font-weight: 700 }
.cell[data-ink=peeked] { background: var(--bar); color: #e9e3d2 }
.cell[data-ink=on_loop] { background: var(--safe); color: white; font-weight: 700 }
.cell.on-show::before { content: ""; position: absolute; inset: -4px; border: 2px solid var(--bar); border-radius: 7px }
.cell.hinted::before { content: ""; position: absolute; inset: -4px; border: 3px dashed #d99000; border-radius: 7px }
.cell:focus-visible { outline: 3px solid var(--pencil); outline-offset: 3px }
.cell :global(.seal) { position: absolute; top: -0.45rem; right: -0.45rem; box-shadow: 0 0 0 2px var(--paper) }

.shift {
  position: absolute;
  z-index: 3;
  top: 50%;
  left: max(50% - 2.5rem, -0.1rem);
  margin-top: 0.45rem;
  padding-inline: 0.25rem;
  border: 1px solid var(--safe);
  border-radius: 1rem;
  background: var(--paper);
  color: var(--safe);
  font-size: 0.68rem;
  font-weight: 700;
}

/* A red blank drips, so that it differs by more than its color. */
.cell[data-ink=marked]::after, .cell[data-ink=leaking]::after {
  content: "";
  position: absolute;
  right: 22%;
  bottom: -0.55rem;
  width: 0.55rem;
  height: 0.55rem;
  border-radius: 0 50% 50% 50%;
  background: var(--leak);
  rotate: 45deg;
  animation: drip 0.35s ease-out;
}

@keyframes drip { from { translate: 0 -0.6rem } }

.stamp {
  position: absolute;
  top: 1.1rem;
  right: 1.5rem;
  padding: 0.1rem 0.8rem;
  border: 5px double var(--safe);
  border-radius: 8px;
  color: var(--safe);
  font: 700 1.5rem var(--font-figures);
  letter-spacing: 0.12em;
  text-transform: uppercase;
  opacity: 0.88;
  rotate: -7deg;
  animation: stamp 0.25s ease-in;
}

@keyframes stamp { from { scale: 2.2; opacity: 0 } }

@media (prefers-reduced-motion: reduce) {
  .stamp, .cell::after { animation: none !important }
}

@media (max-width: 36rem) {
  .stamp { top: -0.7rem; right: 0.5rem; background: var(--paper); font-size: 0.9rem; opacity: 1 }
  .sheet { --label-width: 4.4rem; --row-height: 2.6rem; --figure-size: 0.88rem; padding: 0.9rem 0.4rem 0.7rem }
  header, footer { padding-inline: 0.4rem }
  header p { font-size: 0.62rem }
  header h2 { margin-bottom: 0.2rem; font-size: 1.15rem }
  .cell { width: 88% }
  .cell :global(.seal) { top: -0.35rem; right: -0.1rem; width: 0.9rem; height: 0.9rem }
  .shift { margin-top: 0.5rem; font-size: 0.55rem }
  th, th small { font-size: 0.66rem }
  tbody small { margin-inline: 0 0.25rem }
  .cell[data-ink=blank], .cell[data-ink=marked] { font-size: 0.7rem }
}
