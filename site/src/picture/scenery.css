.look-0 { --wall: #efd9c5; --roof: #d9a698; --bloom: #f6a5b8 }
.look-1 { --wall: #f2ead3; --roof: #a9b7c8; --bloom: #fff3b8 }
.look-2 { --wall: #e6d3d3; --roof: #bfa9b4; --bloom: #cdb9f2 }

.cloud { fill: #ffffffb8 }
.hills { fill: #c5dfc8 }
.trunk { fill: #b5ab94 }
.leaves { fill: #a9d0a5 }
.wall { fill: var(--wall) }
.roof { fill: var(--roof) }
.windows { fill: #c3dae4; stroke: #fffaf0; stroke-width: 4 }
.rails { stroke: #d9cbae; stroke-width: 9 }
.pickets { fill: #faf1dc; stroke: #dfd2b6; stroke-width: 1.5 }
.shrub { fill: #7fb877 }
.blooms { stroke: var(--bloom); stroke-width: 11; stroke-linecap: round }
.lawn { fill: #93c767 }
.verge { stroke: #7db45a; stroke-width: 14 }
.tufts { fill: none; stroke: #6da64d; stroke-width: 3; stroke-linecap: round }
.daisies { stroke: white; stroke-width: 12; stroke-linecap: round }
.hearts { stroke: #f7c644; stroke-width: 5 }
