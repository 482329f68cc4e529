import ./rules/gardens { StreetNumber, gardens_of }
import ./rules/helpers { throw }
import ./rules/hero { Controls }
import ./rules/line { knot_x, tick_seconds }
import ./rules/plane { point }
import ./rules/yards { Day, Yard }

// A hop starts at about 500, and a catapult at 900. Bouncing in time with the line can reach 1300.
test "the hero stays in sight below the dashboard, for any throw on any screen" {
  screen = Screen {
    width: each(320.0, 375.0, 600.0, 844.0, 1280.0, 2560.0),
    height: each(320.0, 390.0, 512.0, 553.0, 664.0, 900.0, 1440.0),
  }

  // These were measured in Chromium.
  dashboard_bottom = if screen.height < 512.0 { 62.0 } else { 103.0 }

  var crossing = Run(Day.monday.yard())
  var frame = close_up(crossing, screen)
  throw(edit crossing, point(300.0, -each(500.0, 900.0, 1300.0)))
  while crossing.hero.footing == :flying {
    crossing.tick(Controls { lean: :forward, is_squeezing: true })
    frame = frame.following(crossing, screen, tick_seconds)
    for end in [crossing.hero.jaws, crossing.hero.tails()] {
      pixel = (end - point(frame.left, frame.top)) * (screen.width / frame.width)
      expect 0.0 < pixel.x < screen.width
      expect dashboard_bottom < pixel.y < screen.height
    }
  }
}

// The deepest sag that a street starts with.
fn lowest_first_garden() -> Run {
  runs = List.filled_by(9999, i => Run(gardens_of(i + 1)[0].yard(1)))
  runs.max_by(run => run.line.heights.max() else 0.0) else panic("there are no streets")
}

test "however long the first screen waits, the wash stays in the room that the camera gives it" {
  var crossing = each(Day.all.map(day => Run(day.yard())) + [lowest_first_garden()])
  for _ in 0..300 * 120 {
    crossing.drift()

    // A sail ripples by 9, and the longest garment's drips hang 202 below the line.
    expect crossing.billows().all(sheet => sheet.top - 9.0 > -sail_room)
    expect crossing.line.heights.all(height => height + 202.0 < grass_height)
  }
}

test "an upright phone's closing view fits below Mute and reaches both poles, for a line of any length" {
  (width, height) =
    each((360.0, 640.0), (375.0, 553.0), (390.0, 664.0), (414.0, 715.0), (430.0, 832.0))
  screen = Screen { width, height }

  // These are the shortest and the longest that a garden can be.
  var crossing = Run(Yard { far_pole: each(30, 94), rain_ticks: 1 })
  var frame = closing_view(crossing, screen), lefts = List<F64>()
  for _ in 0..30 * 120 {
    crossing.drift()
    frame = frame.glided(closing_view(crossing, screen), tick_seconds)
    lefts.push(frame.left)
    expect frame.width <= whole_yard(crossing, screen).width / 2.0

    // A hero on the line reaches 64 above it, and Mute ends 56 pixels down.
    expect (-64.0 - frame.top) * width / frame.width > 56.0
  }

  expect lefts.any(left => left < -50.0)
  expect lefts.any(left => left + frame.width > crossing.line.length() + 50.0)
}

// A fault can need one exact size, which drawn sizes would miss. Only a narrow window pans.
test "every narrow window has a closing view with the line in it, for a line of any length" {
  crossing = Run(Yard { far_pole: each(30..=94), rain_ticks: 1 })
  for width in 1..=600 {
    for height in [1, 200, 285, 320, 400, 500, 516, 559, 640, 831, 832, 1440] {
      frame = closing_view(crossing, Screen { width: F64(width), height: F64(height) })
      expect frame.left < crossing.line.length() and frame.left + frame.width > -180.0
      expect frame.top < 0.0 and frame.top + frame.height > grass_height

      // Mute ends 56 pixels down, and an upright window keeps the poles' tops below it if it can.
      if width < min(height, 576) and height >= 400 {
        expect -frame.top * F64(width) / frame.width > 55.9
      }
    }
  }
}

type Pixels = Int where 120 <= it <= 1000

test "the closing view shows each garment whole, at once or as it pans, in any garden and window" (
  number: StreetNumber,
  place: u8,
  width: Pixels,
  height: Pixels,
) {
  screen = Screen { width: F64(width), height: F64(height) }
  var crossing = Run(gardens_of(number)[place % 8].yard(1))
  var frame = close_up(crossing, screen), unseen = copy crossing.yard.laundry

  // That's long enough to pan to and fro along the longest line.
  for _ in 0..36 * 10 {
    for _ in 0..12 { crossing.drift() }
    frame = frame.glided(closing_view(crossing, screen), 0.1)
    unseen.retain(garment => {
      // No garment is drawn more than 65 to the side of its pegs, or 202 below them.
      peg = crossing.line.knot_place(garment.first_knot)
      right = knot_x(garment.first_knot + garment.kind.span) + 65.0
      not (frame.left < peg.x - 65.0
        and right < frame.left + frame.width
        and frame.top < peg.y
        and peg.y + 202.0 < frame.top + frame.height)
    })
  }

  expect unseen.is_empty()
}
