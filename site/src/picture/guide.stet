// The dotted arc that shows where the hero is headed. It turns red if a peg is in the way.
import ../rules/aim { Aim }
import ../rules/line { Line }
import ../rules/plane { point }
import ./svg { pair, placed }

pub view Guide(course: Aim, rope: Line) {
  <g class="guide" class.knocks={course.would_knock}>
    <path class="dots" d={course.dots.map(dot => "M{pair(dot)}h0").join("")}/>
    if course.landing is some(landing) {
      <g class="landing" transform={placed(point(landing.x, rope.height_at(landing.x)))}>
        <circle r="12"/>
        if course.would_knock { <path d="M-15 -15 L15 15 M15 -15 L-15 15"/> }
      </g>
    }
  </g>
}
