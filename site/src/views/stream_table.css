.streams { display: flex; flex-direction: column; gap: 0.5rem; height: 100%; padding: 0.55rem 1rem 0.6rem }
header { display: flex; flex-wrap: wrap; align-items: center; gap: 0.4rem 0.5rem }
header p { margin: 0 0 0 auto; font-size: 0.78rem }
header [aria-pressed=true] { border-color: var(--primary); background: var(--accent) }

.stream-table { min-height: 0; font-size: 0.8rem }
.stream-table :global(:is(td, th)) { height: 1.85rem; padding-block: 0 }
.stream-table :global(tr:has([aria-pressed=true])) { --row-background: var(--accent) }

/* These columns sort by numbers, but show words or a picture. */
.stream-table :global(:is(td, th):is(:nth-child(-n + 2), :nth-child(7))) { text-align: left }
.stream-table :global(th:is(:nth-child(-n + 2), :nth-child(7)) button) { flex-direction: row }
.stream-table :global(:is(td, th):nth-child(3)) { padding-left: 0.5rem }

.pick { display: flex; align-items: center; gap: 0.5rem }

.timeline { position: relative; display: flex; height: 0.4rem; border-radius: 2px; background: var(--border) }
.timeline :global(.swatch) { min-width: 2px; height: 100% }
