.hero { stroke: #573517; stroke-width: 1.6; stroke-linejoin: round; stroke-linecap: round }
.wood { fill: #f3bf72 }
.grain { stroke: #cf9348; stroke-width: 1.1 }
.wire, .coil { stroke: #4b5865; stroke-width: 2.2 }
.coil { fill: #dfe6ec }
.white { fill: white; stroke-width: 1.3 }
.pupil { fill: #2a2018; stroke: none }

/* Each half turns about the coil. */
.half { transform-origin: 0 -26px; transition: rotate 60ms }
.open .half { rotate: -17deg }

.eye { transform-origin: 0 -41px; animation: blink 4s infinite }
@keyframes blink { 0%, 94%, 100% { scale: 1 1 } 97% { scale: 1 0.1 } }
