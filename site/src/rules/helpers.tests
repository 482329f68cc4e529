// A player for the tests, who plays a hop at a time.
import ./hero { Controls }
import ./run { Run }

// The ticks for which to wait, then to lean forward, and then to squeeze.
pub data Hop { wait: Int = 0, lean: Int, squeeze: Int }

pub fn keep(edit run: Run, controls: Controls, ticks: Int) {
  for _ in 0..ticks { run.tick(controls) }
}

// The forward key stays down from the lean until the landing.
pub fn make_hop(edit run: Run, hop: Hop) {
  keep(edit run, Controls {}, hop.wait)
  keep(edit run, Controls { lean: :forward }, hop.lean)
  keep(edit run, Controls { lean: :forward, is_squeezing: true }, hop.squeeze)
  while not run.hero.is_holding() and run.ending is none { run.tick(Controls { lean: :forward }) }
}

// The hop that comes down nearest to x, whatever the slope.
pub fn aimed_at(run: Run, x: F64) -> Hop {
  hops = List.filled_by(80, i => Hop { lean: 22, squeeze: 15 + i })
  nearest = hops.min_by(hop => {
    var tried = copy run
    make_hop(edit tried, hop)
    (tried.hero.jaws.x - x).abs()
  })

  nearest else panic("no hop was tried")
}
