header { display: flex; flex-wrap: wrap; align-items: center; gap: 0.5rem 1rem; padding: 0.6rem 1rem; }
h1 { display: flex; align-items: center; gap: 0.55rem; margin: 0; font-size: 1.3rem; white-space: nowrap; }
p { margin: 0; }

.logo { display: grid; place-items: center; width: 2rem; height: 2rem; border-radius: 0.55rem; background: var(--access); color: white; }
.clock { margin-inline-start: 0.5rem; font-size: 1.6rem; font-weight: 700; font-variant-numeric: tabular-nums; }
.sky { display: flex; align-items: center; gap: 0.35rem; min-width: 6.5rem; color: var(--muted-foreground); }
.transport { display: flex; align-items: center; gap: 0.5rem; }
.play { min-width: 5.8rem; }
