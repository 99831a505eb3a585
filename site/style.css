@import "stet/look";

@palette { color: #1d5fc4; gray: warm }

/* These colors mean the same thing on the map and in the panels. */
:root {
  --font-size: 14px;
  --access: #1d5fc4;
  --alarm: #cf2e2e;
  --caution: #e08a00;
  --fine: #2f9a6a;
  --truck: #9333c9;
  --trace: #d6247e;
  --mat: #ffd23f;
  --mud: #6a4526;
  --dry-path: light-dark(#f3eec4, #b9b98e);
  --track: light-dark(#dedbd3, #96958f);
}

body { background: var(--sidebar); }

/* On a wide screen the console fills the window, and only the side panel scrolls. */
.console { display: grid; grid-template-rows: auto minmax(0, 1fr); height: 100dvh; }
.console > main { display: grid; grid-template: minmax(0, 1fr) / minmax(0, 1fr) 27rem; gap: 0.75rem; padding: 0 1rem 1rem; }
.site { display: grid; grid-template: minmax(0, 1fr) auto / minmax(0, 1fr); gap: 0.6rem; }
.field { position: relative; min-height: 0; overflow: hidden; border-radius: 0.9rem; }
.side { display: flex; flex-direction: column; gap: 0.6rem; min-height: 0; }

/* Toasts go over the map, where they can't cover a button in the side panel. */
.toasts { --toasts-inset: auto auto 7.5rem 1.75rem; }

/* The side panel is narrow, so its tables are tighter than usual, and their words wrap. A touch
   screen has larger type, so no column has a width in pixels. */
.compact tr { --row-background: var(--card); }
.compact :is(th, td) { padding: 0.25rem; white-space: normal; }
.compact th button { margin-inline: -0.25rem; padding-inline: 0.25rem; }

/* The flags get what room the panels can spare, but always enough for a whole flag. */
@media (width >= 62rem) {
  .console .flags { flex: 1000 0 12rem; max-height: max-content; }
  .console .panels { flex: 1 1 14rem; min-height: 0; }
}

/* On a narrow screen everything is in one column, and the flags stay in view as it scrolls. */
@media (width < 62rem) {
  .console { display: block; height: auto; }
  .console > main { display: flex; flex-direction: column; gap: 0.6rem; padding-inline: 0.6rem; }
  .site, .side { display: contents; }
  .field { aspect-ratio: 1000 / 820; }
  .console .flags { position: sticky; top: 0.25rem; z-index: 3; max-height: 40dvh; }
  .timeline, .panels { order: 1; }
  .toasts { --toasts-inset: auto 0.6rem 0.6rem 0.6rem; }
}
