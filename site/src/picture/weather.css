.far { fill: #8593ab }
.near { fill: #66748f }

.gloom, .rain { position: absolute; z-index: -1; pointer-events: none }
.gloom { inset: 0; background: #2b365570 }

.rain {
  top: -160px;
  left: -25vh;
  width: calc(100% + 50vh);
  height: calc(100% + 160px);
  stroke: #e4f0ffa0;
  stroke-width: 1.6;
  animation: pour 0.22s linear infinite;
}

@keyframes pour {
  from { transform: skewX(12deg) }
  to { transform: skewX(12deg) translateY(160px) }
}
