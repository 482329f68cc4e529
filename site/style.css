@import "stet/look";

@palette { color: #c8452f; gray: warm }

main { position: fixed; inset: 0; overflow: hidden }
.scene { position: absolute; inset: 0; z-index: -1; width: 100%; height: 100% }
