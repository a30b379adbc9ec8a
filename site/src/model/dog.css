.dog { pointer-events: none; }
.trail { fill: none; stroke: #fff; stroke-width: 7; stroke-dasharray: 0 18; stroke-linecap: round; }
.bed { fill: #4c6cb3; stroke: #fff; stroke-width: 2; vector-effect: non-scaling-stroke; }
