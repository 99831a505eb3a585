.crowd { fill: none; stroke-width: 4.5; stroke-linecap: round; opacity: 0.7; pointer-events: none; }
.color-0 { stroke: #c2563f; }
.color-1 { stroke: light-dark(#5b4a78, #b9a6dd); }
.color-2 { stroke: #fffaf0; }
.dusk { fill: #141c48; }

.rain {
  position: absolute;
  inset: 0;
  background: url(./rain.svg) #2d47661f;
  pointer-events: none;
}
@media (prefers-reduced-motion: no-preference) { .rain.is-falling { animation: fall 0.35s linear infinite; } }
@keyframes fall { to { background-position: -45px 90px; } }
