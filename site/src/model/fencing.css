.wire { stroke: #27343a; stroke-width: 0.8; opacity: 0.5; }

.infill.mesh { fill: url(#mesh); }
.infill.chain_link { fill: url(#chain_link); }
.infill.solid { fill: url(#solid); }

/* Whatever is between the viewer and the dog is drawn faintly. */
.near .infill { opacity: 0.5; }

.rail, .post, .frame, .cover { stroke-linecap: round; stroke-linejoin: round; vector-effect: non-scaling-stroke; }
.rail { stroke: #34444c; stroke-width: 1.8; }
.post { stroke: #27343a; stroke-width: 4; }
.frame { fill: none; stroke: #fff; stroke-width: 2.2; }

.cover { stroke: #27343a; stroke-width: 2; }
.cover.light_cloth { fill: #fdf3dc; fill-opacity: 0.3; stroke-dasharray: 5 5; }
.cover.dense_cloth { fill: #f3e2bd; fill-opacity: 0.55; }
.cover.solid_roof { fill: url(#ribs); fill-opacity: 0.55; }
