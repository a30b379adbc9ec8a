.coat, .pale { stroke: #2c343f; stroke-width: 0.9; stroke-linejoin: round; }
.coat { fill: #4a5563; }
.pale, .mask { fill: #fdfdfb; }
.ear { fill: #ecd3cf; }
.iris { fill: #5bbcf2; stroke: #1d232b; stroke-width: 0.7; }
.nose { fill: #1d232b; }
.tongue { fill: #f2758a; }
.line { fill: none; stroke: #1d232b; stroke-width: 1; stroke-linecap: round; }
