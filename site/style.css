@import "stet/look";
body { margin: 0; }
.map { position: relative; aspect-ratio: 2; }
canvas { position: absolute; inset: 0; width: 100%; height: 100%; touch-action: none; }
