import ./helpers { keep }
import ./yards { Day }

test "the warning is right even for a peg that's grazed at the moment of landing" {
  var crossing = Run(Day.wednesday.yard())
  keep(edit crossing, Controls { lean: :forward }, each(0..40))
  keep(edit crossing, Controls { lean: :forward, is_squeezing: true }, 3 * each(5..30))
  course = Aim(crossing, :forward)
  while not crossing.hero.is_holding() { crossing.tick(Controls { lean: :forward }) }
  expect course.landing == crossing.hero.jaws

  keep(edit crossing, Controls {}, 20)
  expect course.would_knock == not crossing.knocks().is_empty()
}
