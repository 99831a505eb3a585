.report { width: 50rem; max-width: calc(100vw - 2rem); }
h2 { font-size: 1.7rem; }
h3 { margin: 0 0 0.4rem; font-size: 1rem; }
.stats { grid-template-columns: repeat(auto-fit, minmax(8.5rem, 1fr)); }

.strips { display: grid; margin-top: 1.25rem; grid-template-columns: repeat(auto-fit, minmax(17rem, 1fr)); gap: 1rem 2rem; }
.strip { display: grid; grid-template-columns: 6rem 1fr 3.4rem; align-items: center; gap: 0.4rem; padding-block: 0.15rem; }
.strip small { color: var(--muted-foreground); text-align: end; }
ol { position: relative; height: 1rem; margin: 0; padding: 0; overflow: hidden; border-radius: 0.25rem; background: var(--tone); list-style: none; }
.outage { border-radius: 0; background: var(--tone); }

.is-near { --tone: light-dark(#bfe3cf, #2b5c45); }
.is-far { --tone: var(--caution); }
.is-cut_off { --tone: var(--alarm); }
.key { display: flex; flex-wrap: wrap; gap: 0.2rem 1rem; color: var(--muted-foreground); }
.key span::before { display: inline-block; width: 0.75rem; height: 0.75rem; margin-right: 0.35rem; border-radius: 0.2rem; background: var(--tone); content: ""; }
