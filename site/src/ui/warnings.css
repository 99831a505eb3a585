.warnings { display: grid; gap: 0.15rem; margin: 0; padding: 0; list-style: none; }
li { display: grid; grid-template-columns: 1.1rem 1fr; align-items: center; gap: 0.55rem; margin: 0; }
li > :global(svg) { color: var(--warning); }

/* Under the flags, the icons line up with theirs. */
:global(.side) > .warnings { padding-inline: calc(0.8rem + 1px); }
