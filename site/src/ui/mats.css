p { margin: 0 0 0.4rem; }
.stock b { font-size: 1.4rem; }
