.scene {
  --zenith: #7cc4ee;
  --haze: #f2f8ea;
  position: absolute;
  inset: 0;
  z-index: -1;
  width: 100%;
  height: 100%;
  background: linear-gradient(var(--zenith), var(--haze) 68%);
}

.tuesday { --zenith: #6bcbd6; --haze: #fbf6d4 }
.wednesday { --zenith: #a5b8f0; --haze: #ffe6dc }
.thursday { --zenith: #8fb8cf; --haze: #ffeab5 }
.friday { --zenith: #b49ddb; --haze: #ffcf9e }
