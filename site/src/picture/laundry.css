.peg { fill: #2f7f8f; stroke: #17414b; stroke-width: 1.5; stroke-linejoin: round }
.spring { fill: #e8eef2; stroke: #17414b }

.linen { fill: #fffdf7; stroke: #2b2140a0; stroke-width: 2; stroke-linejoin: round }
.stripe { fill: #9cc4ea }
.fold { fill: none; stroke: #2b214020; stroke-width: 2; stroke-linecap: round }

.drips { stroke: #3f93d6; stroke-width: 4; stroke-linecap: round; animation: drip 0.9s ease-in infinite }
@keyframes drip { to { translate: 0 46px; opacity: 0 } }

.creak { stroke: #e02a1b; stroke-width: 4.5; stroke-linecap: round }
