small { display: block; color: var(--muted-foreground); }

.truck-status { display: grid; grid-template-columns: 1.75rem 1fr auto; align-items: center; gap: 0.6rem; }
.truck-status > :global(svg) { width: 1.6rem; height: 1.6rem; color: light-dark(var(--truck), #cf9bf0); }

.group { margin-top: 0.85rem; }
h3 { display: flex; justify-content: space-between; align-items: baseline; margin: 0 0 0.15rem; font-size: 0.9rem; }
h3 small { font-weight: 400; }
ol { margin: 0; padding: 0; list-style: none; }

li { --level: var(--fine); display: grid; grid-template-columns: 1.75rem minmax(0, 1fr) 7.6rem auto; align-items: center; gap: 0.6rem; margin: 0; padding: 0.3rem 0; border-top: 1px solid var(--border); line-height: 1.25; }
.is-due { --level: var(--caution); }
.is-full { --level: var(--alarm); }
.name { font-weight: 600; }
.metres { white-space: nowrap; }
.letter { display: grid; place-items: center; height: 1.75rem; border-radius: 0.6rem 0.6rem 0.2rem 0.2rem; background: var(--access); color: white; font-weight: 700; }
[data-group=current] .letter { background: var(--truck); }
[data-group=held] .stake { color: var(--warning); font-weight: 600; }
.is-cleaning .stake { color: var(--foreground); font-weight: 600; }

.gauge { display: grid; grid-template-columns: auto auto; justify-content: space-between; align-items: baseline; gap: 0.2rem 0; font-variant-numeric: tabular-nums; }
.basis { text-align: end; }
.bar { position: relative; grid-column: 1 / 3; width: 7.6rem; height: 0.4rem; border-radius: 1rem; background: var(--accent); }
.bar div { height: 100%; border-radius: inherit; background: var(--level); }
.bar i { position: absolute; inset-block: -0.15rem; width: 2px; background: var(--foreground); }
.cleaning { margin-top: 0.6rem; }
.truth { margin-top: 0.75rem; }
