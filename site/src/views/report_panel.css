.report { flex: none; width: 22rem; overflow-y: auto; border-left: 1px solid var(--border) }

/* While a box is being dragged or measured, these figures are still those of the last one. */
.stale { opacity: 0.35 }

section { display: flex; flex-direction: column; gap: 0.45rem; padding: 0.7rem 1rem 0.8rem; border-top: 1px solid var(--border) }
h3 { margin: 0; color: var(--primary-text); font-size: 0.7rem; letter-spacing: 0.06em; text-transform: uppercase }
p { margin: 0; font-size: 0.78rem }
p:not(.warning) { color: var(--muted-foreground) }

dl { display: flex; flex-wrap: wrap; gap: 0.3rem 0.6rem; margin: 0 }
dl div { display: flex; flex-direction: column-reverse; min-width: 27% }
dl div:first-child { min-width: 35% }
dt { color: var(--muted-foreground); font-size: 0.75rem; font-weight: 400 }
dd { margin: 0; font-size: 1.2rem; font-weight: 600; font-variant-numeric: tabular-nums; line-height: 1.2 }

.makeup { display: flex; height: 0.5rem; overflow: hidden; border-radius: 3px }
.makeup :global(.swatch) { width: 0; height: 100%; border-radius: 0 }

ul { margin: 0; padding: 0; font-size: 0.75rem; font-variant-numeric: tabular-nums }
li { display: grid; grid-template-columns: 5rem 1fr 3.2rem; align-items: center; margin: 0; line-height: 1.45 }
li div { display: flex }
li > span { text-align: right }
li.unused { color: var(--muted-foreground) }

@media (width < 56rem) {
  .report { width: auto; border-top: 1px solid var(--border); border-left: 0 }
}
