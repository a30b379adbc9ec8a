.leap { fill: #e01e12; filter: drop-shadow(0 0 1.5px #fff) drop-shadow(0 0 1px #fff); pointer-events: none; }

.arc {
  fill: none;
  stroke: #e01e12;
  stroke-width: 3.5;
  stroke-dasharray: 7 7;
  stroke-linecap: round;
  marker-end: url(#arrow);
}
