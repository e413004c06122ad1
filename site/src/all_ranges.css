.ranges { padding-top: 0.8rem; border-top: 1px solid var(--rule) }

h3 { margin: 0 0 0.5rem; font-size: 1.05rem }

/* The items line up in columns, but a long one takes the room that it needs. */
dl { display: flex; flex-wrap: wrap; gap: 0.2rem 0; margin: 0; font: 0.9rem var(--font-figures) }
dl div { display: flex; gap: 0.5rem; min-width: 7.4rem; padding-inline-end: 0.6rem }
dt { color: var(--pencil); font: inherit; font-weight: 700 }
dd { margin: 0; font: inherit }
