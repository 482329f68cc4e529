// The game's state, and the loop that moves it on.
import storage
import ./camera
import ./controls
import ./rules/aim { Aim }
import ./rules/bests { Best, Bests }
import ./rules/gardens { StreetNumber, another_street, last_street }
import ./rules/line { tick_seconds }
import ./rules/outing { Choice, Outing }
import ./rules/run { Run }
import ./rules/yards { Day }
import ./screen { Screen }
import ./sound

pub type Phase = choosing | playing | paused | closing

pub var phase = Phase.choosing
pub var outing = Outing(:weekday(:monday))
pub var frame = camera.under_title(Run(Day.monday.yard()), screen())

// A weekday's run is in that day's yard, and the closing view shows just when a run is over.
tested claim if @outing is :weekday(day, run) { run.yard == day.yard() }
tested claim (@phase == :closing) == (@outing.crossing().ending is not none)

pub live choice = @outing.choice()
pub live crossing: Run = @outing.crossing()

// Another tab's choice mustn't change the street under this one, so it's read only once.
live remembered_street = storage.slot<StreetNumber>("street", 1)
pub var street_number: StreetNumber = @remembered_street.value
pub live saturday = Choice.saturday(@street_number)

live bests = storage.slot("bests", Bests {})
pub var is_new_best = false

pub fn best_for(chosen: Choice) -> Best { @bests.value.named(chosen.best_name()) }

// Time that has passed, but isn't yet enough for a tick.
var spare_seconds = 0.0

pub live is_racing = @phase is :playing | :paused
pub live course: Aim? = if @phase == :playing { Aim(@crossing, controls.lean) } else { none }

// For a moment after a run, the player's fingers are still playing it.
pub live is_arriving = @phase == :closing and @crossing.seconds_adrift() < 1.5

fn screen() -> Screen {
  (width, height) = Window.size()
  Screen { width: F64(max(width, 1)), height: F64(max(height, 1)) }
}

pub fn choose(chosen: Choice) {
  @outing = Outing(chosen)

  // A glide from any other view would take the yard under the title.
  if @phase != :choosing { @frame = camera.under_title(@crossing, screen()) }
  @phase = :choosing
}

pub fn choose_street(number: StreetNumber) {
  @street_number = number
  @remembered_street.set(number)
  choose(@saturday)
}

pub fn choose_another_street() {
  choose_street(another_street(@street_number, Random.below(last_street - 1)))
}

pub fn start(chosen: Choice) {
  @outing = Outing(chosen)

  // The clock is running, so there's no time to glide to a hero who is out of sight.
  if not @frame.shows(@crossing.hero.jaws) { @frame = camera.close_up(@crossing, screen()) }
  race()
}

pub fn enter_next_garden() {
  if not @outing.is_between_gardens() { return }
  if edit @outing is :saturday(street) { street.enter_next_garden() }

  // The clock is running, so there's no time to glide back from the last garden's far pole.
  @frame = camera.close_up(@crossing, screen())
  race()
}

fn race() {
  controls.stop_steering()
  @spare_seconds = 0.0
  @phase = :playing
}

pub fn pause() {
  controls.stop_steering()
  if @phase == :playing { @phase = :paused }
}

pub fn resume() {
  if @phase == :paused { @phase = :playing }
}

// The page never hears of a key that's let go in another window.
task pause_when_away {
  loop {
    await Window.wait_for(["blur", "visibilitychange"])
    controls.release_all()
    pause()
  }
}

task animate {
  run while @phase != :paused

  var last_frame = await Window.next_frame()
  loop {
    now = await Window.next_frame()

    // A hidden tab gets no frames, so a long gap counts as a short one.
    seconds = min(now - last_frame, 100.0) / 1000.0
    last_frame = now
    controls.pass_time(seconds)
    advance(seconds)
    move_camera(seconds)
  }
}

fn advance(seconds: F64) {
  // The line springs up faster than anyone can react, so that moment plays in slow motion.
  @spare_seconds += if @crossing.is_catapulting() { 0.3 * seconds } else { seconds }
  while @spare_seconds >= tick_seconds {
    @spare_seconds -= tick_seconds
    if @phase == :playing { play_tick() } else { @outing.drift() }
  }
}

fn play_tick() {
  heard = @crossing.history.size
  @outing.tick(controls.read_for_tick())
  for happening in @crossing.history[heard..] { sound.announce(happening.incident) }
  if @crossing.ending is not none { finish() }
}

fn finish() {
  @phase = :closing
  (name, to_save) = (@choice.best_name(), @outing.best_to_save())
  @is_new_best = to_save is some(latest) and latest.points > best_for(@choice).points

  // Each far pole on the way along a street gets one note.
  sound.fanfare(if @outing.is_between_gardens() { 1 } else { to_save?.stars else 0 })
  if to_save is some(latest) { @bests.change(it => it.add(name, latest)) }
}

fn move_camera(seconds: F64) {
  @frame = match @phase {
    :playing => @frame.following(@crossing, screen(), seconds)
    :choosing => @frame.glided(camera.under_title(@crossing, screen()), seconds)
    else => @frame.glided(camera.closing_view(@crossing, screen()), seconds)
  }
}
