.robin { stroke: #43301f; stroke-width: 2; stroke-linejoin: round; stroke-linecap: round }
.feathers { fill: #967352 }
.breast { fill: #f0713a; stroke: none }
.beak { fill: #43301f }
.wing { fill: #7a5a3d; transform-origin: 0 -37px; animation: beat 0.12s infinite alternate }
@keyframes beat { to { scale: 1 -0.6 } }

.sparks { stroke: #ff9d1e; stroke-width: 4; stroke-linecap: round }
.clamp { stroke: white; stroke-width: 3 }
.streaks { fill: none; stroke: white; stroke-width: 3; stroke-linecap: round }
