// The robin, the wind, and the sparks of a clamp or a knock.
import math { tau }
import ../camera { Frame }
import ../rules/plane { Point, direction, point }
import ../rules/run { Run }
import ../rules/wind
import ./svg { pair, placed }

const spark_seconds = 0.3

// The robin is in sight while it fetches the hero, and as it flies off afterward.
fn robin_place(crossing: Run) -> Point? {
  if crossing.hero.footing is :rescued(rescue) {
    return crossing.hero.tails() + rescue.robin_offset()
  }

  parting = try crossing.latest(:set_down)
  age = crossing.age_of(parting)
  if age < 2.0 { parting.place + point(500.0 * age, -450.0 * age * age) } else { none }
}

// Its feet are at the origin.
pub view Robin(crossing: Run) {
  place = robin_place(crossing) else return

  <g class="robin" transform={placed(place)}>
    <path class="legs" d="M-4 -14 L-2 3 M5 -14 L2 3"/>
    <path
      class="feathers"
      d="M-48 -44 L-20 -42 Q-6 -50 2 -54 A16 16 0 1 1 28 -40 Q26 -12 0 -12 Q-18 -12 -24 -28 L-50 -34 Z"
    />
    <path class="breast" d="M14 -58 Q30 -62 30 -48 Q28 -22 12 -17 Q0 -34 14 -58 Z"/>
    <path class="beak" d="M31 -56 l12 4 l-12 4 Z M21 -55 a1.6 1.6 0 1 0 0.1 0"/>
    <path class="feathers wing" d="M4 -38 Q0 -74 -28 -80 Q-30 -48 -14 -36 Z"/>
  </g>
}

pub view Sparks(crossing: Run) {
  live recent = crossing.history.filter(happening => {
    happening.incident is :clamped | :knocked(_) | :tumbled
      and crossing.age_of(happening) < spark_seconds
  })

  for i, happening in @recent key i {
    progress = crossing.age_of(happening) / spark_seconds
    <path
      class="sparks"
      class.clamp={happening.incident == :clamped}
      d={rays(progress)}
      transform={placed(happening.place)}
    />
  }
}

// The rays fly outward, and shrink to nothing.
fn rays(progress: F64) -> Text {
  ways = List.filled_by(8, i => direction(tau * (F64(i) + 0.5) / 8.0))
  (inner, outer) = (12.0 + 34.0 * progress, 26.0 + 20.0 * progress)
  ways.map(way => "M{pair(way * inner)}L{pair(way * outer)}").join("")
}

// Streaks of wind cross the screen, and fade in a lull.
pub view Streaks(frame: Frame, seconds: F64) {
  <g class="streaks" opacity={wind.strength(seconds).powi(3).round_to(2)}>
    for i, height in [-210.0, 130.0, -60.0, -140.0, 40.0] key i {
      across = (seconds * (0.5 + 0.04 * F64(i)) + 0.37 * F64(i)).floor_mod(1.0)
      x = frame.left - 200.0 + (frame.width + 200.0) * across
      <path d="M0 0 q50 -12 100 0 t70 -8 a13 13 0 1 0 -22 -8" transform={placed(point(x, height))}/>
    }
  </g>
}
