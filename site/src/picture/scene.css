.scene {
  --zenith: #7cc4ee;
  --haze: #f2f8ea;
  position: absolute;
  inset: 0;
  z-index: -1;
  width: 100%;
  height: 100%;
  background: linear-gradient(var(--zenith), var(--haze) 68%);
}
