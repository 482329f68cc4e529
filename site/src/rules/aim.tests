import ./helpers { Hop, keep, knock_off, make_hop }
import ./yards { Day }

test "the warning is right even for a peg that's grazed at the moment of landing" {
  var crossing = Run(Day.wednesday.yard())
  keep(edit crossing, Controls { lean: :forward }, each(0..40))
  keep(edit crossing, Controls { lean: :forward, is_squeezing: true }, 3 * each(5..30))
  course = Aim(crossing, :forward)
  while not crossing.hero.is_holding() { crossing.tick(Controls { lean: :forward }) }
  expect course.landing == crossing.hero.jaws

  keep(edit crossing, Controls {}, 20)
  expect course.would_knock == not crossing.knocks().is_empty()
}

test "from the line, the ring marks a long flip that the player can really make" {
  var crossing = Run(Day.monday.yard())
  keep(edit crossing, Controls { lean: :forward }, each(0, 20, 40))
  ring = Aim(crossing, :forward).landing else panic("there's no ring")
  expect List.filled_by(80, i => 80 + i).any(squeeze => {
    var tried = copy crossing
    make_hop(edit tried, Hop { lean: 0, squeeze })
    tried.hero.jaws == ring
  })
}

test "there's no ring once the jaws have fallen past the line" {
  var crossing = Run(Day.monday.yard())
  keep(edit crossing, Controls { is_squeezing: true }, 150)
  expect crossing.hero.footing == :flying and Aim(crossing, :upright).landing is none
}

test "a peg that gives way under a shirt doesn't turn the ring red" {
  var crossing = Run(Day.monday.yard())
  knock_off(edit crossing, 33)
  keep(edit crossing, Controls {}, 230)
  expect not Aim(crossing, :upright).would_knock
}
