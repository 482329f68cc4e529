.clothing { --trim: #fff6e3; stroke-linejoin: round; stroke-linecap: round }
.dye-0 { --dye: #ee6a55 }
.dye-1 { --dye: #4f9fdc }
.dye-2 { --dye: #f7c644 }
.dye-3 { --dye: #32b3a0 }
.dye-4 { --dye: #ef8fb7 }
.teddy { --dye: #c08a52 }
.jeans { --dye: #42639f; --trim: #a9c0e4 }
.sheet { --dye: #fffdf7; --trim: #9cc4ea }
.coat { --dye: #7b3157; --trim: #b0628a }

.cloth { fill: var(--dye) }
.trim { fill: var(--trim) }
.seams { fill: none; stroke: #2b214055; stroke-width: 2 }
.hem { fill: none; stroke: #2b2140a0; stroke-width: 2 }
.sheet .seams { stroke: #2b214020 }
