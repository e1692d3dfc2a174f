polyline { fill: none; stroke-linejoin: round }

.ballast { stroke: #efe5cc; stroke-width: 11 }
.sleepers { stroke: #8a6a48; stroke-width: 9; stroke-dasharray: 2 5 }
.rail { stroke: #3d3a38; stroke-width: 2 }
