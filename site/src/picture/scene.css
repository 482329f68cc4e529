.scene {
  --zenith: #7cc4ee;
  --haze: #f2f8ea;
  position: absolute;
  inset: 0;
  z-index: -1;
  width: 100%;
  height: 100%;
  background: linear-gradient(var(--zenith), var(--haze) 68%);
}

.sky-tuesday { --zenith: #6bcbd6; --haze: #fbf6d4 }
.sky-wednesday { --zenith: #a5b8f0; --haze: #ffe6dc }
.sky-thursday { --zenith: #8fb8cf; --haze: #ffeab5 }
.sky-friday { --zenith: #b49ddb; --haze: #ffcf9e }

.sky-nursery { --zenith: #9fc3f5; --haze: #ffe9f0 }
.sky-walkers { --zenith: #7fc0c4; --haze: #eef7d2 }
.sky-builders { --zenith: #8aaed2; --haze: #f5e6cc }
.sky-swimmers { --zenith: #4fc3ea; --haze: #e0fbf4 }
.sky-dancers { --zenith: #c3a2e2; --haze: #ffdccf }
.sky-thrifty { --zenith: #a3bfc4; --haze: #fff0b8 }
.sky-skiers { --zenith: #74a8ee; --haze: #f6faff }
.sky-family { --zenith: #e3b3b8; --haze: #ffe2a8 }
