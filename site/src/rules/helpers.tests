// Ways for a test of the rules to set up a run, and to play it.
import ./hero { Controls, Hero }
import ./plane { Point, point }
import ./run { Run, pull_peg, put_hero }
import ./wash { Garment, Knot }
import ./yards { Yard }

pub fn run_with(laundry: List<Garment>) -> Run {
  Run(Yard { far_pole: 28, laundry, rain_ticks: 20 * 120 })
}

// The peg is knocked loose, though the hero is nowhere near and no time passes.
pub fn knock_off(edit run: Run, knot: Knot) { pull_peg(edit run, knot) }

// Throws the hero from where it is, as if by a spring of any strength.
pub fn throw(edit run: Run, velocity: Point) {
  put_hero(edit run, hero.in_flight(run.line, run.hero.jaws, velocity))
}

pub fn set_down_at(edit run: Run, x: F64) { put_hero(edit run, Hero(run.line, x)) }

// The hero is then near enough to the far pole to cross in the next tick.
pub fn set_down_by_pole(edit run: Run) { set_down_at(edit run, run.line.length() - 12.0) }

pub fn keep(edit run: Run, controls: Controls, ticks: Int) {
  for _ in 0..ticks { run.tick(controls) }
}

// The hero stands by until the race has had so many ticks.
pub fn wait_until(edit run: Run, tick: Int) { keep(edit run, Controls {}, tick - run.raced_ticks) }

// The hero hits one peg in this tick of the race, and then stands at the start again.
pub fn clip(edit run: Run, knot: Knot, tick: Int) {
  wait_until(edit run, tick - 1)
  above_peg = run.line.knot_place(knot) - point(0.0, 20.0)
  put_hero(edit run, hero.in_flight(run.line, above_peg, point(0.0, 300.0)))
  run.tick(Controls {})
  set_down_at(edit run, 80.0)
}

// The ticks for which to wait, then to lean forward, and then to squeeze.
pub data Hop { wait: Int = 0, lean: Int, squeeze: Int }

// The forward key stays down from the lean until the landing.
pub fn make_hop(edit run: Run, hop: Hop) {
  keep(edit run, Controls {}, hop.wait)
  keep(edit run, Controls { lean: :forward }, hop.lean)
  keep(edit run, Controls { lean: :forward, is_squeezing: true }, hop.squeeze)
  while not run.hero.is_holding() and run.ending is none { run.tick(Controls { lean: :forward }) }
}

// The hop that comes down nearest to x, whatever the slope.
pub fn aimed_at(run: Run, x: F64) -> Hop {
  hops = List.filled_by(80, i => Hop { lean: 22, squeeze: 15 + i })
  nearest = hops.min_by(hop => {
    var tried = copy run
    make_hop(edit tried, hop)
    (tried.hero.jaws.x - x).abs()
  })

  nearest else panic("no hop was tried")
}

// A player who never looks, but leans forward, squeezes as well and then rests, over and over. Each
// lasts for so many ticks.
pub data Rhythm { lean: Int, squeeze: Int, rest: Int }

pub fn Rhythm.controls_at(self, tick: Int) -> Controls {
  beat = tick % (@lean + @squeeze + @rest)
  if beat >= @lean + @squeeze { return Controls {} }
  Controls { lean: :forward, is_squeezing: beat >= @lean }
}
