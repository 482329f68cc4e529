import random
import ./helpers { Hop, Rhythm, aimed_at, keep, knock_off, make_hop, run_with, wait_until }
import ./wash { Garment, Kind }
import ./yards { Day }

// Only a module's own tests can reach inside it. So these two are here, and helpers.tests builds on
// them for every other test.
pub fn put_hero(edit run: Run, take peg: Hero) { run.hero = peg }
pub fn pull_peg(edit run: Run, knot: Knot) { run.knock(knot) }

fn incidents(run: Run) -> List<Incident> { run.history.map(happening => happening.incident) }

const first_hop = Hop { lean: 22, squeeze: 45 }

test "landing on a sock's only peg drops it" {
  var run = run_with([Garment(:shirt, 12), Garment(:sock, 6)])
  make_hop(edit run, aimed_at(run, 240.0))
  expect incidents(run) == [:hopped, :knocked(6), :dropped(1), :clamped]
  expect run.wash.garments.map(garment => garment.hold) == [:two_pegs(12, 15), :fallen]
}

test "landing on one of a shirt's pegs leaves it hanging by the other" {
  var run = run_with([Garment(:shirt, 6)])
  make_hop(edit run, aimed_at(run, 240.0))
  expect incidents(run) == [:hopped, :knocked(6), :clamped]
  expect run.wash.garments[0].hold == :one_peg(9)
}

test "leaning gently on a peg doesn't knock it loose" {
  var run = run_with([Garment(:sock, 3)])
  keep(edit run, Controls { lean: :forward }, 75)
  expect distance_to(run.hero, point(120.0, run.line.heights[3] - 14.0)) < knocking_reach
  expect run.history.is_empty()
}

test "the line starts up in the very tick that a coat falls" {
  var run = run_with([Garment(:coat, 6)])
  keep(edit run, Controls { lean: :forward }, 15)
  keep(edit run, Controls { lean: :forward, is_squeezing: true }, 40)
  var rise = 0.0
  while run.wash.fallen().is_empty() and run.ending is none {
    rise = run.line.rise_at(240.0)
    run.tick(Controls { lean: :forward })
  }

  expect rise.abs() < 50.0 and run.line.rise_at(240.0) > 300.0
}

test "the rain ends a run on time, and nothing moves afterward" {
  var run = run_with([])
  keep(edit run, Controls {}, 20 * 120 - 1)
  expect run.ending is none
  run.tick(Controls {})
  expect run.ending == :rained_on

  ended = run
  make_hop(edit run, first_hop)
  expect run == ended
}

test "a few good flips reach the far pole" {
  var run = run_with([])
  for _ in 0..3 { make_hop(edit run, Hop { lean: 40, squeeze: 80 }) }
  expect run.ending is none
  for _ in 0..2 { make_hop(edit run, Hop { lean: 40, squeeze: 80 }) }
  expect run.ending == :reached_pole
}

test "a peg that reaches the pole in the very tick of the rain wins, and a tick later it loses" {
  var run = run_with([])
  keep(edit run, Controls {}, 20 * 120 - 2)
  is_late = each(false, true)
  if is_late { run.tick(Controls {}) }

  // The pole is at 1120, and the peg's middle is two ticks from being within 32 of it.
  run.hero = hero.in_flight(run.line, point(1085.0, -100.0), point(240.0, 0.0))
  keep(edit run, Controls {}, 2)
  expect run.ticks_until_rain() == 0
  expect run.ending == if is_late { :rained_on } else { :reached_pole }
}

test "a peg that sails on to the pole after the rain has still lost, knocks nothing, and clamps" {
  var run = run_with([Garment(:sock, 27)])
  keep(edit run, Controls {}, 20 * 120)
  run.hero = hero.in_flight(run.line, point(1070.0, -100.0), point(240.0, 0.0))
  for _ in 0..60 { run.drift() }
  expect run.hero.is_at_far_pole(run.line) and run.ending == :rained_on
  expect incidents(run) == [:clamped]
}

test "the robin brings a fallen peg back to its last hold, and waits for the squeeze to end" {
  var run = run_with([])
  make_hop(edit run, first_hop)
  last_hold_x = run.hero.jaws.x
  keep(edit run, Controls { lean: :forward, is_squeezing: true }, 900)
  expect run.hero.footing is :rescued(_)

  keep(edit run, Controls {}, 5)
  expect incidents(run) == [:hopped, :clamped, :hopped, :tumbled, :set_down, :clamped]
  expect run.hero.jaws.x.is_near(last_hold_x, 0.1)
}

test "a peg that keeps flipping backward never clamps on the air behind the near pole" {
  var run = run_with([])
  (lean, squeeze) = (10 * each(1..16), each(1, 30, 60, 110))
  for _ in 0..8 {
    keep(edit run, Controls { lean: :back }, lean)
    keep(edit run, Controls { lean: :back, is_squeezing: true }, squeeze)
    while run.hero.footing == :flying and run.ending is none { run.tick(Controls { lean: :back }) }
  }

  expect run.history.all(happening => happening.incident != :clamped or happening.place.x > 0.0)
}

// The hero has just landed on the peg of a coat, which was all the wash.
fn after_dropping_a_coat() -> Run {
  var run = run_with([Garment(:coat, 6)])
  make_hop(edit run, aimed_at(run, 240.0))
  expect run.wash.hanging().is_empty()
  run
}

test "a fallen coat's weight doesn't come back in the closing view" {
  var run = after_dropping_a_coat(), bare = run_with([])
  keep(edit run, Controls {}, 20 * 120)
  keep(edit bare, Controls {}, 20 * 120)
  for _ in 0..240 {
    run.drift()
    bare.drift()
    expect run.line.height_at(240.0).is_near(bare.line.height_at(240.0), 0.01)
  }
}

test "once a coat has gone, the line takes a hop and a landing as if it had never been there" {
  var run = after_dropping_a_coat(), bare = run_with([])
  bare.hero = Hero(bare.line, run.hero.jaws.x)
  keep(edit run, Controls {}, 17 * 120 - run.ticks)
  keep(edit bare, Controls {}, 17 * 120)
  for tick in 0..240 {
    run.tick(Controls { is_squeezing: tick < 30 })
    bare.tick(Controls { is_squeezing: tick < 30 })
    expect run.line.height_at(240.0).is_near(bare.line.height_at(240.0), 0.01)
  }

  expect incidents(bare) == [:hopped, :clamped]
}

test "a player who lets go while the jaws are on the line holds, however late in the fall" {
  var run = run_with([]), chances = 0
  keep(edit run, Controls { lean: :forward }, 5 * each(0..10))
  keep(edit run, Controls { is_squeezing: true }, 30)
  while run.hero.footing == :flying {
    run.tick(Controls { is_squeezing: true })
    depths = [-8.0, 26.0].map(along => {
      end = run.hero.jaws + direction(run.hero.angle) * along
      end.y - run.line.height_at(end.x)
    })

    var let_go = copy run
    let_go.tick(Controls {})
    if depths.any(depth => depth <= 5.0) and depths.any(depth => depth >= -5.0) {
      expect let_go.hero.is_holding()
      chances += 1
    } else if depths.all(depth => depth > 5.0) {
      expect not let_go.hero.is_holding()
    }
  }

  expect chances > 0
}

// Squeezes from Monday's first tick, with no lean, and lets go after so many.
fn after_letting_go(ticks: Int) -> List<Incident> {
  var run = Run(Day.monday.yard())
  keep(edit run, Controls { is_squeezing: true }, ticks)
  keep(edit run, Controls {}, 120)
  incidents(run)
}

test "jaws that shut with the line between them hold, though the notch has passed it" {
  expect after_letting_go(each(137..=140)) == [:hopped, :clamped]
}

test "jaws that shut below the line fall, and the robin comes" {
  expect after_letting_go(150) == [:hopped, :tumbled]
}

// On Friday, a short hop has just put the hero 21 past the first coat's peg.
fn beside_the_coat() -> Run {
  var run = Run(Day.friday.yard())
  for (lean, squeeze) in [(22, 8), (55, 49), (6, 2)] { make_hop(edit run, Hop { lean, squeeze }) }
  expect run.hero.jaws.x.is_near(541.0, 1.0)
  run
}

test "a tap that clips a coat's peg is caught by the line as it whips up" {
  var run = beside_the_coat()
  heard = run.history.size

  // The line overtakes the hero ten ticks after it springs off.
  make_hop(edit run, Hop { lean: 0, squeeze: each(1, 6, 11) })
  expect incidents(run)[heard..] == [:hopped, :knocked(13), :dropped(1), :clamped]
}

test "a short squeeze that clips a coat's peg holds the line that has whipped into the jaws" {
  var run = beside_the_coat()
  heard = run.history.size
  make_hop(edit run, Hop { lean: 0, squeeze: each(12..=20) })
  expect incidents(run)[heard..] == [:hopped, :knocked(13), :dropped(1), :clamped]
}

// The hero stands upright with its jaws this far from the middle of a sock's peg.
fn is_knocked_from(offset: Point, speed: F64) -> Bool {
  var run = run_with([Garment(:sock, 6)])
  run.hero = hero.in_flight(
    run.line,
    point(240.0, run.line.heights[6] - 14.0) + offset,
    point(0.6 * speed, 0.8 * speed),
  )
  run.tick(Controls {})
  run.wash.hanging().is_empty()
}

// Any part of the hero's 64 can knock a peg, from within 17, at a speed of 190.
test is_knocked_from {
  point(0.0, 0.0), 191.0     => true
  point(0.0, 0.0), 189.0     => false
  point(16.5, 30.0), 300.0   => true
  point(17.5, 30.0), 300.0   => false
  point(-16.5, 30.0), -300.0 => true
  point(0.0, -16.5), 300.0   => true
  point(0.0, -17.5), 300.0   => false
  point(0.0, 80.5), 300.0    => true
  point(0.0, 81.5), 300.0    => false
}

test "a sheet bars the way until its last peg has gone" {
  knots = [6, 11][..each(0..=2)]
  is_barred = knots.size < 2
  var run = run_with([Garment(:sheet, 6)])
  for knot in knots { knock_off(edit run, knot) }
  make_hop(edit run, Hop { lean: 40, squeeze: 80 })
  expect incidents(run).has(:rebounded) == is_barred
  expect if is_barred { run.hero.jaws.x < 220.0 } else { run.hero.jaws.x > 260.0 }
}

test "a sheet that turns the hero back as it springs off is heard" {
  var run = run_with([Garment(:sheet, 6)])
  make_hop(edit run, Hop { lean: 20, squeeze: 20 })
  keep(edit run, Controls { lean: :forward }, 50)
  heard = run.history.size
  keep(edit run, Controls { lean: :forward, is_squeezing: true }, 5)
  expect run.hero.velocity.x < -150.0
  expect incidents(run)[heard..] == [:rebounded, :hopped]
}

// Whether the hero would have moved differently in this tick if there had been no sheets.
fn was_turned_by_a_sheet(before: Run, now: Run, controls: Controls) -> Bool {
  var rope = copy before.line, free = copy before.hero
  rope.tick(now.wash.loads(rope.heights.size), wind.heave(now.seconds()))
  free.tick(rope, controls, wind.strength(now.seconds()))
  free.velocity != now.hero.velocity
}

test "a rebound is recorded in just those ticks in which a sheet turns the hero" (seed: u64) {
  var run = run_with([Garment(:sheet, 6), Garment(:sheet, 16)]), dice = random.new(seed)
  var controls = Controls { lean: :forward }
  while run.ending is none {
    if dice.below(50) == 0 { controls.is_squeezing = not controls.is_squeezing }
    before = run
    run.tick(controls)
    expect incidents(run)[before.history.size..].has(:rebounded)
      == was_turned_by_a_sheet(before, run, controls)
  }
}

test "knocking a shared peg drops only the garments that have no other" {
  var run = run_with([Garment(:towel, 6), Garment(:shorts, 8), Garment(:dress, 10)])
  for knot in [6, 10, 8] { knock_off(edit run, knot) }
  expect incidents(run) == [:knocked(6), :knocked(10), :knocked(8), :dropped(0), :dropped(1)]
  expect run.wash.garments.map(garment => garment.hold) == [:fallen, :fallen, :one_peg(12)]
}

test "the line bounces in a gust, and is nearly still in a lull" {
  var run = run_with([]), heights = List<F64>()
  for _ in 0..7 * 120 {
    run.tick(Controls {})
    heights.push(run.line.height_at(560.0))
  }

  (gust, lull) = (heights[360..480].sorted(), heights[720..840].sorted())
  expect gust[119] - gust[0] > 30.0 and lull[119] - lull[0] < 3.0
}

// For how many ticks the catapult's slow motion lasts, after a garment falls.
fn catapult_ticks(kind: Kind, hop_at: Int?) -> Int {
  var run = run_with([Garment(kind, 12)]), count = 0
  for knot in run.wash.pegs() { knock_off(edit run, knot) }
  for tick in 0..240 {
    run.tick(Controls { is_squeezing: hop_at == tick })
    if run.is_catapulting() { count += 1 }
  }

  count
}

// Only a coat starts it, and it ends with a hop or after 0.45 s.
test catapult_ticks {
  :coat, none  => 54
  :coat, 20    => 20
  :shirt, none => 0
}

test "there's no slow motion for a hero who has fallen past the line" {
  var run = run_with([Garment(:coat, 12)])
  keep(edit run, Controls { is_squeezing: true }, 150)
  knock_off(edit run, 12)
  expect not run.is_catapulting()
}

test "a peg that reaches the pole under the line has crossed, and the robin leaves it there" {
  var run = run_with([])
  run.hero = hero.in_flight(run.line, point(1085.0, 200.0), point(240.0, 0.0))
  keep(edit run, Controls {}, 2)
  expect run.ending == :reached_pole

  for _ in 0..360 { run.drift() }
  expect incidents(run) == [:tumbled, :set_down, :clamped] and run.hero.jaws.x > 1085.0
}

test "a peg that lands just short of the pole has missed, and the robin takes it back" {
  var run = Run(Day.monday.yard())
  long_flips = Rhythm { lean: 60, squeeze: 132, rest: 60 }
  for tick in 0..1747 { run.tick(long_flips.controls_at(tick)) }
  expect run.hero.footing is :rescued(rescue) and rescue.ticks == 0
  wait_until(edit run, 1771)
  expect run.ending is none
  wait_until(edit run, 5399)
  expect run.ending is none and run.hero.is_holding()
  expect (run.hero.jaws.x / run.line.length()).is_near(0.71, 0.01)
  wait_until(edit run, 5400)
  expect run.ending == :rained_on
}

test "a peg that falls by the far pole either crosses and stays there, or lands short and misses" (
  seed: u64,
) {
  var dice = random.new(seed)
  for _ in 0..10 {
    // The pole is at 1120, and the grass at 440.
    var run = run_with([])
    jaws = point(1030.0 + 70.0 * dice.float(), 350.0 + 90.0 * dice.float())
    velocity = point(300.0 * dice.float(), 400.0)
    run.hero = hero.in_flight(run.line, jaws, velocity, angle: 6.2 * dice.float() - 3.1)
    controls = Controls { is_squeezing: dice.below(2) == 0 }
    run.tick(controls)
    while run.hero.middle().x < 1088.0 and run.hero.middle().y <= 440.0 { run.tick(controls) }

    if run.hero.middle().x >= 1088.0 {
      expect run.ending == :reached_pole
      for _ in 0..360 {
        run.drift()
        expect run.hero.middle().x > 1120.0 - hero.length
      }
    } else {
      keep(edit run, Controls {}, 360)
      expect run.ending is none and run.hero.jaws.x < 100.0
    }

    expect run.hero.is_holding() and incidents(run) == [:tumbled, :set_down, :clamped]
  }
}

test "a peg that lands in the grass in the very tick that it reaches the pole has crossed" {
  var run = run_with([])
  run.hero = hero.in_flight(run.line, point(1087.0, 471.0), point(240.0, 240.0))
  run.tick(Controls {})
  expect incidents(run) == [:tumbled] and run.ending == :reached_pole
}

test "a peg whose last hold was by the pole crosses only once the robin has let it go" {
  var run = run_with([])

  // It leans back, so its jaws are within 32 of the pole and its middle isn't.
  run.hero = hero.in_flight(
    run.line,
    point(1095.0, run.line.height_at(1095.0)),
    point(0.0, 0.0),
    angle: -1.0,
  )
  run.tick(Controls {})
  keep(edit run, Controls { lean: :back, is_squeezing: true }, 600)
  expect run.hero.footing is :rescued(_)
    and run.hero.is_at_far_pole(run.line)
    and run.ending is none
  keep(edit run, Controls {}, 2)
  expect run.ending == :reached_pole
}

test "each coat of the week can catapult the peg over its sheet, while the wind holds that up" {
  (day, coat) =
    each((Day.tuesday, 1), (Day.thursday, 6), (Day.friday, 1), (Day.friday, 5), (Day.friday, 10))
  var run = Run(day.yard())
  coat_x = line.knot_x(run.wash.garments[coat].first_knot)
  sheet = run.billows().first_where(sheet => sheet.left > coat_x) else panic("no sheet follows")
  run.hero = Hero(run.line, coat_x - 160.0)
  make_hop(edit run, aimed_at(run, coat_x))
  expect run.wash.garments[coat].hold == :fallen

  hops = List.filled_by(100, i => Hop { lean: 3 * (i / 10), squeeze: 120 + 15 * (i % 10) })
  expect hops.any(hop => {
    var tried = copy run
    make_hop(edit tried, hop)
    tried.hero.jaws.x > sheet.right and not incidents(tried).has(:tumbled) and tried.seconds() < 5.0
  })
}

test "the peg has got as far as its furthest in the race, wherever it goes afterward" {
  var run = run_with([])
  expect run.percent_crossed() == 7

  // It falls from three quarters of the way along, and the robin takes it back.
  run.hero = hero.in_flight(run.line, point(845.0, 200.0), point(0.0, 0.0))
  keep(edit run, Controls {}, 20 * 120)
  expect run.ending == :rained_on and run.hero.jaws.x < 100.0 and run.percent_crossed() == 75

  run.hero = hero.in_flight(run.line, point(1070.0, -100.0), point(240.0, 0.0))
  for _ in 0..60 { run.drift() }
  expect run.percent_crossed() == 75
}

test "a yard's wind can start part way through its round, and its clock part way through a second" {
  var run = Run(Yard { far_pole: 28, rain_ticks: 131, wind_start: 6 * 120 })
  expect wind.spell(run.seconds()) == :lull and run.seconds_adrift() == 0.0
  keep(edit run, Controls {}, 130)
  expect run.ending is none
  run.tick(Controls {})
  for _ in 0..60 { run.drift() }
  expect run.ending == :rained_on and run.seconds_adrift() == 0.5
}
