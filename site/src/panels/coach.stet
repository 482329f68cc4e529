// A line of advice that suits the moment.
import ../rules/line { knot_x }
import ../rules/run { Run }
import ../rules/wash { Kind }
import ../rules/wind

fn advice(crossing: Run) -> Text? {
  if crossing.is_catapulting() { return "Now! Clamp and open again to ride the spring!" }
  if crossing.hero.footing is :rescued(_) {
    return "Open jaws can’t hold. Let go before you reach the line."
  }

  if crossing.hero.is_dangling() { return "Hold a lean to swing back up." }
  if is_just_ahead(crossing, :coat) {
    return "Land on the wet coat’s peg, and the line will catapult you."
  }

  if is_just_ahead(crossing, :sheet) {
    is_drooping = wind.spell(crossing.seconds()) == :lull
    return if is_drooping {
      "The sheet is drooping. Go!"
    } else {
      "A sheet droops when the wind lulls."
    }
  }

  hops = crossing.history.count(happening => happening.incident == :hopped)
  if hops == 0 { return "Lean toward the flag, and then open your jaws." }
  if hops > 2 { return none }
  if crossing.hero.is_open {
    "Let go to dive for the ring. A red ring will knock a peg loose."
  } else {
    "Aim each flip with the ring. A red ring will knock a peg loose."
  }
}

fn is_just_ahead(crossing: Run, kind: Kind) -> Bool {
  crossing.wash.hanging().any(garment => {
    garment.kind == kind and 0.0 < knot_x(garment.first_knot) - crossing.hero.jaws.x < 460.0
  })
}

pub view Coach(crossing: Run) {
  live words = advice(crossing)

  <div class="coach" role="status">
    if @words is some(words) {
      <p class="paper" class.urgent={crossing.is_catapulting()}>{words}</p>
    }
  </div>
}
