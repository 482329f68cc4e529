// The game's state, and the loop that moves it on.
import storage
import ./camera
import ./controls
import ./rules/aim { Aim }
import ./rules/bests { Best, Bests }
import ./rules/line { tick_seconds }
import ./rules/run { Run }
import ./rules/score { Tally }
import ./rules/yards { Day }
import ./sound

pub type Phase = choosing | playing | paused | closing

pub var phase = Phase.choosing
pub var day = Day.monday
pub var crossing = Run(Day.monday.yard())
pub var frame = camera.under_title(Run(Day.monday.yard()), screen())

// The run is the chosen day's, and the closing view shows just when it's over.
tested claim @crossing.yard == @day.yard()
tested claim (@phase == :closing) == (@crossing.ending is not none)

live saved = storage.slot("bests", Bests {})
pub live records = @saved.value
pub var is_new_best = false

// Time that has passed, but isn't yet enough for a tick.
var spare_seconds = 0.0

pub live is_racing = @phase is :playing | :paused
pub live course: Aim? = if @phase == :playing { Aim(@crossing, controls.lean) } else { none }

// For a moment after a run, the player's fingers are still playing it.
pub live takes_controls =
  @phase == :playing or (@phase == :closing and @crossing.seconds_adrift() < 1.5)

fn screen() -> camera.Screen {
  (width, height) = Window.size()
  camera.Screen { width: F64(max(width, 1)), height: F64(max(height, 1)) }
}

fn peg_out(chosen: Day) {
  @day = chosen
  @crossing = Run(chosen.yard())
}

pub fn choose(chosen: Day) {
  peg_out(chosen)

  // A glide from any other view would take the yard under the title.
  if @phase != :choosing { @frame = camera.under_title(@crossing, screen()) }
  @phase = :choosing
}

pub fn start(chosen: Day) {
  peg_out(chosen)
  controls.release_all()
  @spare_seconds = 0.0
  @phase = :playing
}

pub fn pause() {
  controls.release_all()
  if @phase == :playing { @phase = :paused }
}

pub fn resume() {
  if @phase == :paused { @phase = :playing }
}

// The page never hears of a key that's let go in another window.
task pause_when_away {
  loop {
    await Window.wait_for(["blur", "visibilitychange"])
    pause()
  }
}

task animate {
  run while @phase != :paused

  var last_frame = await Window.next_frame()
  loop {
    now = await Window.next_frame()

    // A hidden tab gets no frames, so a long gap counts as a short one.
    seconds = min(now - last_frame, 100.0) / 1000.0
    last_frame = now
    advance(seconds)
    move_camera(seconds)
  }
}

fn advance(seconds: F64) {
  // The line springs up faster than anyone can react, so that moment plays in slow motion.
  @spare_seconds += if @crossing.is_catapulting() { 0.3 * seconds } else { seconds }
  while @spare_seconds >= tick_seconds {
    @spare_seconds -= tick_seconds
    if @phase == :playing { play_tick() } else { @crossing.drift() }
  }
}

fn play_tick() {
  heard = @crossing.history.size
  @crossing.tick(controls.read_for_tick())
  for happening in @crossing.history[heard..] { sound.announce(happening.incident) }
  if @crossing.ending is not none { finish() }
}

fn finish() {
  @phase = :closing
  (name, tally) = (@day.name, Tally(@crossing))
  latest = Best { points: tally.points(), stars: tally.stars(@day.brisk_seconds) }
  @is_new_best = latest.points > @records.on(name).points
  sound.fanfare(latest.stars)
  if tally.has_crossed { @saved.change(it => it.add(name, latest)) }
}

fn move_camera(seconds: F64) {
  @frame = match @phase {
    :playing => @frame.following(@crossing, screen(), seconds)
    :choosing => @frame.glided(camera.under_title(@crossing, screen()), 2.2, seconds)
    else => @frame.glided(camera.closing_view(@crossing, screen()), 2.2, seconds)
  }
}
