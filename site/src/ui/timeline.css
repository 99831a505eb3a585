section { display: grid; grid-template: 2.2rem 1.35rem 1rem / auto minmax(44rem, 1fr); gap: 0.2rem 0.6rem; overflow-x: auto; font-size: 0.78rem; }
.row-name { grid-column: 1; align-self: center; margin: 0; color: var(--muted-foreground); }
.row-name:first-child, .shows { grid-row: 1; }
.lane { position: relative; grid-column: 2; margin: 0; padding: 0; list-style: none; }
.lane ~ .row-name, .lane ~ ol { grid-row: 2; }
li { position: absolute; inset-block: 0; margin: 0; overflow: hidden; border-radius: 0.35rem; white-space: nowrap; }
li:focus-visible { outline: 2px solid var(--foreground); outline-offset: -2px; }

/* The hatching shows between the shows, which is when the crowd surges. */
.shows { border-radius: 0.35rem; background: repeating-linear-gradient(135deg, #d9765c99 0 3px, transparent 3px 6px); }
.show { display: grid; place-content: center; border: 1px solid var(--border); background: var(--card); font-size: 0.74rem; font-weight: 600; line-height: 1.15; text-align: center; white-space: normal; }
.shower { display: flex; align-items: center; gap: 0.3rem; padding-inline: 0.4rem; background: light-dark(#c5def0, #27465e); }

.hours { grid-row: 3; color: var(--muted-foreground); font-size: 0.72rem; }
.hours span { position: absolute; padding-left: 0.2rem; border-left: 1px solid var(--input); line-height: 1rem; }
.past { z-index: 1; grid-area: 1 / 2 / 4; pointer-events: none; }
.past div { height: 100%; border-right: 2px solid var(--foreground); background: color-mix(in srgb, var(--sidebar) 45%, transparent); }
