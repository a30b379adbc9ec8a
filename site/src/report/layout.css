.layout { display: block; width: 100%; max-height: 24rem; }
.inside { fill: var(--muted); }

line { stroke: var(--muted-foreground); stroke-width: 2; vector-effect: non-scaling-stroke; }
.chain_link { stroke-dasharray: 5 3; }
.solid { stroke: #b9854d; stroke-width: 6; }
.opening { stroke: var(--shade); stroke-width: 5; }

circle { fill: var(--card); stroke: var(--foreground); stroke-width: 1.5; vector-effect: non-scaling-stroke; }
circle.corner { fill: var(--foreground); }

text { fill: var(--foreground); text-anchor: middle; dominant-baseline: central; }
.front { fill: var(--muted-foreground); letter-spacing: 0.08em; text-transform: uppercase; }
