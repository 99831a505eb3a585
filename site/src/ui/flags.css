.flags { display: grid; gap: 0.4rem; overflow-y: auto; outline: none; }
.flag { display: grid; grid-template-columns: 1.1rem 1fr; align-items: center; gap: 0.15rem 0.55rem; padding: 0.55rem 0.8rem; border: 1px solid color-mix(in srgb, currentColor 35%, transparent); border-radius: 0.7rem; }
.is-near { background: var(--success-soft); color: var(--success); }
.is-far { background: var(--warning-soft); color: var(--warning); }
.is-cut_off { background: var(--destructive-soft); color: var(--destructive); }
h2 { margin: 0; color: inherit; font-size: 1rem; letter-spacing: 0; }

.remedy { display: flex; grid-column: 2; justify-content: space-between; align-items: center; gap: 0.5rem; margin: 0; color: var(--foreground); }
button { flex: none; background: var(--foreground); color: var(--background); }
