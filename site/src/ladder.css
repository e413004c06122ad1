.ladder {
  display: flex;
  align-items: end;
  justify-content: space-between;
  gap: 1rem;
  width: min(100%, 26rem);
}

.ladder p {
  display: grid;
  margin: 0;
  color: var(--foreground);
  font-size: 0.9rem;
  line-height: 1.3;
}

.ladder small { color: var(--muted-foreground) }

.rungs { display: flex; align-items: end; gap: 3px }

.rungs button {
  display: grid;
  place-items: end center;
  width: 1.65rem;
  height: calc(1.25rem + var(--rank) * 0.32rem);
  min-height: 0;
  padding: 0 0 0.1rem;
  border-radius: 4px 4px 0 0;
  background: var(--rule);
  color: var(--foreground);
  font: 0.8rem / 1.5 var(--font-figures);
}

.rungs button:hover { background: color-mix(in srgb, var(--rule), var(--foreground) 20%) }
.rungs .passed, .rungs .passed:hover { background: var(--foreground); color: var(--desk) }
.rungs button[aria-pressed=true] { background: var(--leak); color: var(--panel); font-weight: 700 }

.news { color: var(--pencil); font-weight: 600 }
