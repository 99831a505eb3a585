.way-to-toilet { fill: none; stroke: var(--access); stroke-width: 4; stroke-dasharray: 0 8; stroke-linecap: round; pointer-events: none; }

.area { --tone: var(--access); --paper: #fffdf6; --ink: #26231f; color: white; font-size: 14px; pointer-events: none; }
.is-far { --tone: #9a5b00; --paper: #ffd98a; }
.is-cut_off { --tone: var(--alarm); --paper: var(--alarm); --ink: white; }

.point { fill: var(--tone); stroke: white; stroke-width: 2; }
rect { fill: var(--paper); stroke: #0003; }
text { fill: var(--ink); text-anchor: middle; }
.name { font-size: 14px; font-weight: 700; }
.nearest { font-size: 13px; }
.is-near .nearest { fill: var(--access); font-weight: 600; }

.pulse { fill: var(--tone); opacity: 0.35; scale: 1.8; }
@media (prefers-reduced-motion: no-preference) { .pulse { animation: pulse 1.4s ease-out infinite; } }
@keyframes pulse { from { opacity: 0.7; scale: 1; } to { opacity: 0; scale: 3.4; } }

@media (width < 40rem) { .label > * { scale: 1.7; } }
