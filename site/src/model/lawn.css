.soil { fill: #7b5b3e; }
.grass { fill: #a5c96f; }
.floor { fill: #f1dfa8; }
.clipped { clip-path: url(#yard); }

.guard { fill: none; stroke-width: 50; }
.guard.apron { stroke: url(#mesh); opacity: 0.6; }
.guard.pavers { stroke: #cfcac0; }
.guard.skirt { stroke: #7b5b3e; stroke-width: 14; }

text { text-anchor: middle; dominant-baseline: central; font-weight: 700; }

.compass-point circle { fill: #fff; }
.compass-point text { fill: #27343a; font-size: 12px; }
.compass-point.north circle { fill: #27343a; }
.compass-point.north text { fill: #fff; }

.side-name {
  fill: #2f4a1c;
  stroke: #eef6df;
  stroke-width: 0.35em;
  stroke-linejoin: round;
  paint-order: stroke;
  font-size: 12px;
  letter-spacing: 0.08em;
  text-transform: uppercase;
  pointer-events: none;
}

/* The model is about half the size on a phone. */
@media (max-width: 36rem) {
  .compass-point circle { r: 17px; }
  .compass-point text, .side-name { font-size: 20px; }
}
