.plan-button { flex: none; border: 1px solid var(--border); background-color: var(--card); font-weight: 600; }
.plan-button:enabled:hover { background-color: var(--accent); }

.is-a-move { width: 58rem; max-width: calc(100vw - 2rem); }
h2 { outline: none; }
h3 { margin: 0 0 0.25rem; font-size: 1rem; }
.move { display: grid; grid-template-columns: minmax(0, 1fr) 22rem; gap: 0.75rem 1.5rem; margin-top: 0.75rem; }
.drawback { margin: 0.4rem 0 0; font-weight: 600; }
.order { margin: 0 0 0.4rem; }
.people { margin: 0.6rem 0; }
.is-changed { font-weight: 700; }

/* "3 now, 0 after" and "100 m to C" each read as one figure, so only the words before them wrap. */
.people b { white-space: nowrap; }
.compact :global(td:not(:first-child)) { white-space: nowrap; }

@media (width < 48rem) { .move { grid-template-columns: minmax(0, 1fr); } }
