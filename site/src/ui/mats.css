p { margin: 0 0 0.4rem; }
.stock b { font-size: 1.4rem; }
.soft-paths :global(tr > :nth-child(3)) { padding-inline-start: 1rem; }
