.rope, .prop, .staff { fill: none; stroke-linecap: round; stroke-linejoin: round }
.rope { stroke: #3c3a4a; stroke-width: 3.2 }
.prop { stroke: #a67c52; stroke-width: 7 }
.staff { stroke: #5f4129; stroke-width: 4 }
.pole { fill: #94683f; stroke: #5f4129; stroke-width: 2 }
.shadow { fill: #1d3b1a30 }
.flag { fill: #e2493b; animation: flap 0.7s ease-in-out infinite alternate }
@keyframes flap { to { transform: skewY(7deg) scaleX(0.88) } }
