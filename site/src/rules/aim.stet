// Where the hero would come down, found by playing a copy of the run ahead.
import ./hero { Controls, Lean }
import ./plane { Point }
import ./run { Run }

const most_ticks = 300
const ticks_between_dots = 7

// There's no landing if the hero would miss the line, or the run would end first.
pub data Aim { dots: List<Point>, landing: Point?, would_knock: Bool }

// On the line, this is for a long flip that starts now. In the air, it's for letting go now.
pub fn Aim.new(crossing: Run, lean: Lean) -> Aim {
  var ahead = copy crossing, dots = List<Point>()
  var is_squeezing = crossing.hero.is_holding()
  for tick in 1..=most_ticks {
    ahead.tick(Controls { lean, is_squeezing })
    if ahead.hero.footing != :flying or ahead.ending is not none { break }
    if ahead.hero.velocity.y > 0.0 and ahead.hero.gap > -90.0 { is_squeezing = false }
    if tick % ticks_between_dots == 0 { dots.push(ahead.hero.middle()) }
  }

  landing: Point? = if ahead.hero.is_holding() { ahead.hero.jaws } else { none }

  // A peg that's hit in the landing comes loose in the tick after it.
  ahead.tick(Controls { lean })
  Aim { dots, landing, would_knock: ahead.knocks().size > crossing.knocks().size }
}
