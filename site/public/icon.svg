<svg xmlns="http://www.w3.org/2000/svg" viewBox="-20 -20 40 40">
  <g transform="rotate(30) translate(0 10)" stroke="#573517" stroke-width="1.5" stroke-linejoin="round">
    <path fill="#f3bf72" d="M-4 9 L-5 -10 L-8 -29 H-3 L0 -13 L3 -29 H8 L5 -10 L4 9 Z"/>
    <circle fill="#dfe6ec" cy="-10" r="2.8"/>
  </g>
</svg>
