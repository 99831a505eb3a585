.stats { grid-template-columns: repeat(3, 1fr); margin: 0; }
h3 { margin: 0.8rem 0 0; font-size: 0.9rem; }

/* Words in these tables may wrap, but a distance or a wait stays on one line with its unit. */
.compact :global(td:nth-child(4)) { white-space: nowrap; }

button[aria-pressed=true] { background: var(--trace); color: white; }
