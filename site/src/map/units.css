.cabin { --level: #8fdcb6; --tag: #fffdf6; --ink: #26231f; }
.is-due { --level: #ffc14d; }
.is-full { --level: #f08a80; --tag: var(--alarm); --ink: white; }
.is-cleaning { --tag: var(--access); --ink: white; }

.walls { fill: white; stroke: #17407f; stroke-width: 2; }
.level { fill: var(--level); }
.roof { fill: var(--access); stroke: #17407f; stroke-width: 2; stroke-linejoin: round; }
.lamp { fill: #17407f; }
.lamp.is-lit { fill: #ffe27a; }
.letter { fill: #14305c; font-size: 18px; font-weight: 800; text-anchor: middle; }
.tag { fill: var(--tag); stroke: #17407f; stroke-width: 1.5; }
.reading { fill: var(--ink); font-size: 12px; font-weight: 700; text-anchor: middle; }

.queue { color: white; font-size: 14px; }
.queue rect { fill: #14305c; }
.queue text { fill: white; font-size: 12px; font-weight: 700; }

.cabin { cursor: pointer; }
.cabin:hover .walls { stroke: var(--truck); stroke-width: 3.5; }
