polygon { stroke-linejoin: round; }

.wall .face { fill: #c2aea4; }
.wall .face.lit { fill: #f6e7da; }
.wall .top { fill: #a5877a; }
.wall.near { opacity: 0.35; pointer-events: none; }

.doghouse { cursor: move; }
.doghouse:hover { filter: brightness(1.15); }
.doghouse .face { fill: #a63d2f; stroke: #a63d2f; }
.doghouse .face.lit { fill: #d9573f; stroke: #d9573f; }
.doghouse .leg .face { fill: #4a3222; stroke: #4a3222; }
.doghouse .leg .face.lit { fill: #74513a; stroke: #74513a; }
.roof { fill: #44505c; stroke: #44505c; stroke-width: 2; }
.roof.lit { fill: #66757f; stroke: #66757f; }
.door { fill: #2b1712; stroke: #fbeee2; stroke-width: 3; }
