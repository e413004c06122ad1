/* On a phone, this card's height counts toward --height-besides-rows, in ../phone.css. */
.evidence {
  --ink: var(--leak);
  display: grid;
  gap: 0.6rem;
  padding: 0.85rem 1rem 1rem;
  border-inline-start: 4px solid var(--ink);
  border-radius: var(--radius);
  background: var(--card);
  box-shadow: 0 1px 3px #0002;
}

.is-safe { --ink: var(--safe) }

header {
  display: flex;
  flex-wrap: wrap;
  align-items: baseline;
  justify-content: space-between;
  gap: 0 0.75rem;
}

h3 { font-size: 1.2rem }
.kind { color: var(--ink); font-size: 0.8rem; font-weight: 600 }

.step { display: grid; gap: 0.5rem }

/* A short reason takes as much room as a usual one, so that the buttons stay under the pointer. */
.step:not(:last-child) .reason { min-height: 3lh }
.sum { font: 0.95rem / 1.6 var(--font-figures) }
.term { white-space: nowrap }

.sum strong {
  padding: 0.1em 0.45em;
  border-radius: 4px;
  background: var(--ink);
  color: var(--card);
}

.deduced { color: var(--ink); font-weight: 700; text-decoration: underline }

.stepper { display: flex; align-items: center; justify-content: space-between; gap: 0.5rem }
.position { color: var(--muted-foreground); font-size: 0.85rem }
.next:not([aria-disabled=true]) { background: var(--ink); color: var(--card); font-weight: 600 }

.two-tables, .ends { display: grid; grid-template-columns: 1fr 1fr; gap: 0.5rem }

.filling {
  display: grid;
  gap: 0;
  height: auto;
  padding: 0.4rem;
  border: 1px solid var(--ink);
  background: none;
  font-family: var(--font-figures);
  white-space: normal;
}

.filling small { color: inherit; font-family: var(--font-sans) }
.filling[aria-pressed=true] { background: var(--ink); color: var(--card) }
