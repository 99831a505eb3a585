.grass { fill: light-dark(#c3dca0, #35503a); }
.stripe { fill: light-dark(#bdd899, #324c37); }
.wood { fill: light-dark(#a5c98a, #2a4332); }
.bank, .brook { fill: none; stroke-linecap: round; }
.bank { stroke: light-dark(#aecd92, #2b4535); stroke-width: 26; }
.brook { stroke: light-dark(#9fd0de, #3a6677); stroke-width: 12; }
.shadow { fill: #1d331a26; }
.leaves { fill: light-dark(#5d9a62, #2f6642); }
.sunlit { fill: light-dark(#74ad70, #3b784e); }
.cloth-0 { fill: #d9765c; }
.cloth-1 { fill: #edbb55; }
.cloth-2 { fill: #8c74b5; }
.canvas { fill: #fbf3df; }
.dark { fill: #3b3347; }
.beam { fill: #ffe9a34d; }
.gravel { fill: var(--track); }
text { fill: light-dark(#55524a, #1f1e1b); font-size: 13px; font-weight: 600; text-anchor: middle; }
