// The loads on a line 800 long, with one weight in its middle.
fn middle_load(grams: Int) -> List<Int> {
  List.filled_by(21, knot => if knot == 10 { grams } else { 0 })
}

// The heights that the middle of the line passes through.
fn watch_middle(edit line: Line, loads: [Int], seconds: Int) -> List<F64> {
  var heights = List<F64>()
  for _ in 0..seconds * ticks_per_second {
    line.tick(loads, 0.0)
    heights.push(line.height_at(400.0))
  }

  heights
}

test "the line sags as the textbook says" {
  // Its own weight gives wL²/8T, which is 18, and 2 kg in the middle adds FL/4T, which is 60.
  expect Line.at_rest(middle_load(0), []).height_at(400.0).is_near(18.0, 1e-9)
  laden = Line.at_rest(middle_load(2000), [])
  expect laden.height_at(400.0).is_near(78.0, 1e-9)
  expect laden.tilt_at(200.0) > 0.15 and laden.tilt_at(600.0) < -0.15
}

test "a line at rest stays at rest, and a prop holds it up" {
  loads = middle_load(2000)
  var line = Line.at_rest(loads, [5])
  settled = line.height_at(400.0)
  expect watch_middle(edit line, loads, 1).all(height => height.is_near(settled, 1e-6))
  expect line.height_at(200.0) == 0.0
}

test "a line that loses a weight springs past its new sag, and then settles there" {
  var line = Line.at_rest(middle_load(2000), [])
  heights = watch_middle(edit line, middle_load(0), 10)
  expect heights.any(height => height < -10.0)
  expect line.height_at(400.0).is_near(18.0, 0.1)
}

fn dip_after_shove(grams: Int) -> F64 {
  loads = middle_load(grams)
  var line = Line.at_rest(loads, [])
  settled = line.height_at(400.0)
  line.shove(loads, 400.0, 400.0)
  (watch_middle(edit line, loads, 1).max() else settled) - settled
}

test "bare line is springier than laden line" {
  expect dip_after_shove(0) > 2.0 * dip_after_shove(2400) > 0.0
}

test "a blow moves only its own span, and one on a pole or a prop moves nothing" {
  (x, from, to) = each((100.0, 0, 5), (500.0, 5, 20), (0.0, 0, 0), (200.0, 0, 0), (800.0, 0, 0))
  loads = middle_load(2000)
  var line = Line.at_rest(loads, [5])
  line.shove(loads, x, 400.0)
  for knot, speed in line.speeds {
    expect if from < knot < to { speed > 0.0 } else { speed == 0.0 }
  }
}
