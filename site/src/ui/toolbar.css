header { display: flex; flex-wrap: wrap; align-items: center; gap: 0.5rem 1rem; padding: 0.6rem 1rem; }
h1 { display: flex; align-items: center; gap: 0.55rem; margin: 0; font-size: 1.3rem; white-space: nowrap; }
p { margin: 0; }

.logo { display: grid; place-items: center; width: 2rem; height: 2rem; border-radius: 0.55rem; background: var(--access); color: white; }
.clock { margin-inline-start: 0.5rem; font-size: 1.6rem; font-weight: 700; font-variant-numeric: tabular-nums; }
.sky { display: flex; align-items: center; gap: 0.35rem; min-width: 6.5rem; color: var(--muted-foreground); }
.transport { display: flex; align-items: center; gap: 0.5rem; }
.play { min-width: 5.8rem; }
.mats-left { display: flex; align-items: center; gap: 0.45rem; font-variant-numeric: tabular-nums; }
.mats-left i { width: 1.9rem; height: 0.8rem; border: 1.5px solid #1f2b33; border-radius: 0.2rem; background: repeating-linear-gradient(90deg, var(--mat) 0 7px, #1f2b33 7px 8.5px); }
.extras { display: flex; gap: 0.25rem; margin-inline-start: auto; }

@media (width < 40rem) {
  header { justify-content: space-between; gap: 0.5rem; padding-inline: 0.6rem; }
  .clock { margin-inline-start: auto; }
  .sky { min-width: 0; }
  .transport { flex: 1 0 100%; flex-wrap: wrap; justify-content: space-between; gap: 0.25rem; }
  .transport button { padding-inline: 0.6rem; }
  .extras { margin-inline-start: 0; }
  .extras .ghost { padding-inline: 0.4rem; }
  .extras span { position: absolute; width: 1px; overflow: hidden; clip-path: inset(50%); }
}
