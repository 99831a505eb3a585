ol { margin: 0; padding: 0; list-style: none; }
li { display: grid; grid-template-columns: 3rem 1fr; margin: 0; padding: 0.3rem 0; border-bottom: 1px solid var(--border); }
time { color: var(--muted-foreground); font-variant-numeric: tabular-nums; }
