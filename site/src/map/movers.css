g, path { pointer-events: none; }

.wheelchair { color: white; font-size: 12px; }
.wheelchair circle { fill: var(--access); stroke: white; stroke-width: 1.5; }
.stranded rect { fill: var(--alarm); stroke: white; stroke-width: 1.5; }
.stranded text { fill: white; font-size: 12.5px; font-weight: 700; text-anchor: middle; }

.truck-route { fill: none; stroke: var(--truck); stroke-width: 4; stroke-dasharray: 9 6; }
.tank, .cab, .truck circle { stroke: #2b1740; stroke-width: 1.5; stroke-linejoin: round; }
.tank { fill: white; }
.cab, .load { fill: var(--truck); }
.window { fill: #e6f4ff; }
.truck circle { fill: #2b1740; }
.hose { fill: none; stroke: var(--truck); stroke-width: 4; stroke-dasharray: 5 2; }
@media (prefers-reduced-motion: no-preference) { .hose { animation: flow 0.5s linear infinite; } }
@keyframes flow { to { stroke-dashoffset: 7; } }
