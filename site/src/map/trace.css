.trace { fill: none; stroke: var(--trace); stroke-width: 7; stroke-linecap: round; pointer-events: none; }
.edge { stroke: white; stroke-width: 13; }

.trace-caption { position: absolute; bottom: 0.6rem; left: 0.6rem; display: flex; align-items: center; gap: 0.5rem; max-width: min(36rem, 100% - 9rem); padding: 0.45rem 0.5rem 0.45rem 0.8rem; border: 2px solid var(--trace); border-radius: 0.7rem; background: var(--card); }
p { margin: 0; }
b { display: block; }
