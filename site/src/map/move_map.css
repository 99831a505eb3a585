.move-map { display: block; width: 100%; border-radius: 0.7rem; background: light-dark(#dcebc6, #2c4231); font-size: 28px; font-weight: 700; text-anchor: middle; user-select: none; }
path { fill: none; stroke-linecap: round; }
.open { stroke: light-dark(white, #96958f); stroke-width: 11; }
.muddy { stroke: light-dark(var(--mud), #b58a5e); stroke-width: 5; stroke-dasharray: 1 11; }
.edge { stroke: #1f2b33; stroke-width: 20; }
.kept { stroke: var(--mat); stroke-width: 14; }

.is-lift { --tone: var(--alarm); }
.is-lay { --tone: light-dark(#17794c, var(--fine)); }
.is-kept { --tone: var(--mat); }
.mark { color: white; }
.mark > path { stroke: var(--tone); stroke-width: 15; }
.mark circle { fill: var(--tone); stroke: white; stroke-width: 3; }

.meeting circle, .toilet rect { fill: var(--access); stroke: white; stroke-width: 3; }
.meeting text { fill: var(--foreground); }
.toilet text { fill: white; }
.is-full { --tone: #6b6862; }
.is-full rect { fill: var(--tone); }

.key { display: flex; flex-wrap: wrap; gap: 0.2rem 1rem; margin: 0.3rem 0 0; color: var(--muted-foreground); }
.key span::before { display: inline-block; width: 1.2rem; margin-inline-end: 0.35rem; border-top: 0.45rem solid var(--tone); vertical-align: middle; content: ""; }
.key .is-full::before { width: 0.8rem; border-top-width: 0.8rem; border-radius: 0.2rem; }
.key .is-muddy::before { border-top: 3px dotted light-dark(var(--mud), #b58a5e); }
