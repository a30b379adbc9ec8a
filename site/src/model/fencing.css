.wire { stroke: #27343a; stroke-width: 0.8; opacity: 0.5; }

.infill.mesh { fill: url(#mesh); }
.infill.chain_link { fill: url(#chain_link); }
.infill.solid { fill: url(#solid); }

/* Whatever is between the viewer and the dog is drawn faintly. */
.near .infill { opacity: 0.5; }

.rail, .post, .frame, .cover { stroke-linecap: round; stroke-linejoin: round; vector-effect: non-scaling-stroke; }
.rail { stroke: #34444c; stroke-width: 1.8; }
.rail.over-gate { stroke: #fff; stroke-width: 3; }
.post { stroke: #27343a; stroke-width: 4; }
.frame { fill: none; stroke: #fff; stroke-width: 2.2; }

.cover { stroke: #27343a; stroke-width: 2; }
.cover.light_cloth { fill: #1f7a72; fill-opacity: 0.12; stroke-dasharray: 5 5; }
.cover.dense_cloth { fill: #1f7a72; fill-opacity: 0.34; }
.cover.solid_roof { fill: url(#ribs); fill-opacity: 0.45; }

/* The doghouse can be dragged through these. */
.fencing, .cover { pointer-events: none; }

@media (max-width: 36rem) {
  .rail { stroke-width: 1.2; }
  .post, .rail.over-gate { stroke-width: 2.4; }
  .frame, .cover { stroke-width: 1.4; }
}
