.guide { fill: none; stroke: #23508c; stroke-width: 3.5; stroke-linecap: round }
.knocks { stroke: #e02a1b }
.dots { stroke-width: 5.5; stroke-opacity: 0.6 }
