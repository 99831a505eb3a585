.panels { display: grid; flex: 1; grid-template: auto minmax(0, 1fr) / minmax(0, 1fr); min-height: 14rem; overflow: hidden; border: 1px solid var(--border); border-radius: 0.9rem; background: var(--card); }
.panels :global([role=tablist]) { padding: 0.2rem 0.9rem 0; }
.body { position: relative; margin: 0; padding: 0.8rem 0.9rem; overflow-y: auto; }

@media (width < 40rem) { .body { padding-inline: 0.6rem; } }
