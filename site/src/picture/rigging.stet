// The line, and the poles and props that hold it up.
import ../rules/line { Line, grass_height, knot_x }
import ../rules/plane { point }
import ./svg { pair }

pub view Rope(rope: Line) {
  live knots = List.filled_by(rope.heights.size, knot => point(knot_x(knot), rope.heights[knot]))

  <polyline class="rope" points={@knots.map(pair).join(" ")}/>
}

pub view Supports(length: F64, props: List<Int>) {
  for knot in props {
    <path
      class="prop"
      d="M{knot_x(knot) - 46.0} {grass_height} L{knot_x(knot)} 6 m-11 -24 l11 24 l15 -22"
    />
  }
  <Pole x={0.0}/>
  <g transform="translate({length} -112)">
    <path class="staff" d="M0 -4 V80"/>
    <path class="flag" d="M0 0 Q36 4 78 22 Q36 34 0 46 Z"/>
  </g>
  <Pole x={length}/>
}

view Pole(x: F64) {
  <g transform="translate({x} 0)">
    <ellipse class="shadow" cy={grass_height + 8.0} rx="38" ry="7"/>
    <rect class="pole" x="-9" y="-34" width="18" height={grass_height + 42.0} rx="4"/>
    <circle class="pole" cy="-40" r="12"/>
    <path class="rope" d="M-10 -5 H10 M-10 0 H10 M-10 5 H10 q8 16 2 30"/>
  </g>
}
