.color-key { display: flex; flex-wrap: wrap; gap: 0 0.8rem; padding: 0 1rem 0.45rem; color: var(--muted-foreground); font-size: 0.75rem }
.color-key > span:not(.hint) { display: inline-flex; align-items: center; gap: 0.3rem }
.hint { margin-left: auto }
