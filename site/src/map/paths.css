path { fill: none; stroke-linecap: round; }

.is-track { --width: 14px; --color: var(--track); }
.is-grass { --width: 14px; --color: var(--dry-path); }
.is-trail { --width: 7px; --color: var(--dry-path); }
.is-boardwalk { --width: 8px; --color: #d8b079; }
.is-steps { --width: 9px; --color: var(--track); }

.verge { stroke: #3c4a2440; stroke-width: calc(var(--width) + 3px); }
.surface { stroke: color-mix(in oklab, var(--mud) var(--muddiness), var(--color)); stroke-width: var(--width); }
.treads { stroke: #4a3d2b66; stroke-width: var(--width); stroke-dasharray: 1 5; stroke-linecap: butt; }
.treads.is-steps { stroke: #4c4a45; stroke-dasharray: 2 4; }
.mat-edge { stroke: #1f2b33; stroke-width: 13; }
.mats { stroke: var(--mat); stroke-width: 10; stroke-dasharray: 11 2; stroke-linecap: butt; }

.steps-sign { fill: #4c4a45; }
.stair { stroke: white; stroke-width: 2; }
.barred { color: #222; font-size: 14px; }
.barred circle { fill: white; stroke: var(--alarm); stroke-width: 2.5; }
.bar { stroke: var(--alarm); stroke-width: 1.5; }
.junction { fill: var(--track); stroke: #3c4a2440; stroke-width: 1.5; }
.sign, .junction { pointer-events: none; }

.reach { stroke: transparent; stroke-width: 28; outline: none; }
.handle { cursor: pointer; }
.handle:hover { stroke: #ffd23f77; }
.reach:focus-visible { stroke: #1d5fc488; }
