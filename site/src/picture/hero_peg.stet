// The hero, drawn with its jaws at the origin and its tails straight up.
import ../rules/hero { Hero }
import ./svg { placed }

pub view HeroPeg(peg: Hero) {
  <g class="hero" class.open={peg.is_open} transform={placed(peg.jaws, angle: peg.angle)}>
    <Half/>
    <g transform="scale(-1 1)"><Half/></g>
    <path class="wire" d="M-10 -13 L-3 -24 M10 -13 L3 -24"/>
    <circle class="coil" cy="-26" r="4.5"/>
    <Eye x={-5.5} gaze={(peg.velocity.y / 300.0).clamp(-1.8, 1.8)}/>
    <Eye x={5.5} gaze={(peg.velocity.y / 300.0).clamp(-1.8, 1.8)}/>
  </g>
}

view Half() {
  <g class="half">
    <path class="wood" d="M2 8 L0 4 A4 4 0 0 0 0 -4 V-26 L6 -63 Q9 -66 12 -63 L10.5 -24 V0 L7 8 Z"/>
    <path class="grain" d="M7 -3 V-19 M8.6 -50 L9 -60"/>
  </g>
}

view Eye(x: F64, gaze: F64) {
  <g class="eye">
    <ellipse class="white" cx={x} cy="-41" rx="5.6" ry="6.6"/>
    <circle class="pupil" cx={x + 1.8} cy={gaze - 41.0} r="2.7"/>
  </g>
}
