@import "stet/look";

@palette { color: #c8452f; gray: warm }

main { position: fixed; inset: 0; overflow: hidden }
