/* The group is faint as a whole, so that it's no darker where shadows overlap. */
.shadows { fill: #14379c; opacity: 0.4; }

.sun, .sun-path { pointer-events: none; }
.sun { fill: #ffd84d; }
.disc { fill: #ffc928; stroke: #fff6cf; stroke-width: 2.5; }

.sun-path circle { fill: #f59e0b; }

.sun-path text {
  fill: #7a4300;
  stroke: rgb(255 255 255 / 0.75);
  stroke-width: 3;
  paint-order: stroke;
  font-size: 12px;
  font-weight: 600;
  text-anchor: middle;
}

@media (max-width: 36rem) {
  .sun-path text { font-size: 19px; }
}
