/* The sheet is paper in dark mode too. Its rows have a fixed height, which the overlay relies on. */
/* Its sizes for a phone are in ../phone.css. */
.sheet {
  --label-width: 7.5rem;
  --row-height: clamp(2.9rem, 21rem / var(--rows), 4.25rem);
  --cell-gap: 0.7rem;
  --figure-size: 1.2rem;
  --heading-size: 0.92rem;
  --column-width: calc((100cqw - var(--label-width)) / (var(--columns) + 1));
  container-type: inline-size;
  position: relative;
  padding: 1.5rem 1.75rem 1.1rem;
  border-radius: 3px;
  background: var(--paper);
  color: var(--bar);
  box-shadow: 0 1px 2px #0003, 0 14px 30px -14px #0005;
}

header p { color: #6b6557; font-size: 0.72rem; letter-spacing: 0.12em; text-transform: uppercase }
header h2 { margin: 0.15rem 0 0.8rem; font-size: 1.45rem; line-height: 1.2 }

footer {
  display: flex;
  flex-wrap: wrap;
  justify-content: space-between;
  gap: 0 1rem;
  margin-top: 0.75rem;
  color: #6b6557;
  font-size: 0.82rem;
}

footer p { margin: 0 }
footer button { font-size: inherit }

.grid { position: relative }

table {
  display: table;
  width: 100%;
  table-layout: fixed;
  border-collapse: separate;
  border-spacing: 0;
}

tr { background: none }

th, td {
  height: var(--row-height);
  padding: 0;
  border: 0;
  color: inherit;
  text-align: center;
  vertical-align: middle;
}

th { font-size: var(--heading-size); font-weight: 600; white-space: nowrap }
th small { color: #7a7364; font: 0.72rem var(--font-figures) }
td { position: relative }

/* In a narrow column the print shrinks, to leave room for four digits or the longest heading. */
td { font: min(var(--figure-size), var(--column-width) / 2.5) var(--font-figures) }
thead th { font-size: min(var(--heading-size), var(--column-width) / 3.5) }

.corner { width: var(--label-width) }

thead th, thead td {
  height: 2.9rem;
  padding-bottom: 0.3rem;
  vertical-align: bottom;
  box-shadow: inset 0 -2px var(--bar);
}

thead small { display: block }
tbody th, tfoot th { text-align: start }
tbody small { margin-inline: 0.2rem 0.3rem }
tbody th, tbody td { box-shadow: inset 0 -1px #e9e3d2 }
tbody .row-total { box-shadow: inset 0 -1px #e9e3d2, inset 1px 0 var(--bar) }
tfoot th, tfoot td { box-shadow: inset 0 1px var(--bar), inset 0 -2px var(--bar) }
.grand { color: #7a7364; font-weight: 700 }

.stamp {
  position: absolute;
  top: 1.1rem;
  right: 1.5rem;
  padding: 0.1rem 0.8rem;
  border: 5px double var(--safe);
  border-radius: 8px;
  color: var(--safe);
  font: 700 1.5rem var(--font-figures);
  letter-spacing: 0.12em;
  text-transform: uppercase;
  opacity: 0.88;
  rotate: -7deg;
  animation: stamp 0.25s ease-in;
}

@keyframes stamp { from { scale: 2.2; opacity: 0 } }

@media (prefers-reduced-motion: reduce) {
  .stamp { animation: none }
}

@media (forced-colors: active) {
  .sheet { --paper: Canvas; --bar: CanvasText; --leak: CanvasText; --pencil: CanvasText }
}
