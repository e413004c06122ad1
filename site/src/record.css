.record { display: grid; gap: 0.75rem; margin-top: 2rem }

header, footer {
  display: flex;
  flex-wrap: wrap;
  align-items: baseline;
  justify-content: space-between;
  gap: 0.1rem 1.5rem;
}

h2, h3, p { margin: 0 }
h2 { font-size: 1.45rem }
h3 { display: flex; align-items: center; justify-content: space-between; font-size: 1.2rem }
.badge { font-family: var(--font-sans) }
.focus strong { color: var(--leak) }

.kinds { display: grid; grid-template-columns: repeat(auto-fit, minmax(15rem, 1fr)); gap: 1rem }

article {
  display: grid;
  grid-template-rows: auto auto 1fr;
  gap: 0.6rem;
  padding: 1rem 1.25rem;
  border: 1px solid var(--rule);
  border-radius: 10px;
  background: var(--panel);
}

.is-focus { border-color: var(--leak); box-shadow: 0 0 0 1px var(--leak) }

.example { font-family: var(--font-figures) }

.example b, .example i {
  padding: 0.15em 0.8em;
  border-radius: 4px;
  font-style: normal;
  font-weight: 700;
}

.example b { background: var(--leak); color: var(--panel) }
.example i { color: var(--leak); box-shadow: inset 0 0 0 2px var(--leak) }

.meter {
  display: flex;
  height: 0.5rem;
  overflow: hidden;
  border-radius: 1rem;
  background: var(--rule);
}

.meter span { transition: flex-grow 0.4s }
.caught { background: var(--safe) }
.missed { background: var(--leak) }

.figures {
  display: flex;
  justify-content: space-between;
  color: var(--muted-foreground);
  font-size: 0.88rem;
}

.figures strong { color: var(--foreground) }
