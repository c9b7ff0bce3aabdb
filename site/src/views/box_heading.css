header { display: flex; flex-wrap: wrap; align-items: center; padding: 0.55rem 0.6rem 0.55rem 1rem }
header h2 { flex: 1; margin: 0; font-size: 1rem }
header p { width: 100%; margin: 0; color: var(--muted-foreground); font-size: 0.75rem; font-variant-numeric: tabular-nums }
header p span { display: block }
