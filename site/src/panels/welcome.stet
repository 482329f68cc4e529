// The first screen: the title, the choice of day, and how to play.
import icons { Icon }
import widgets/tabs
import ../game
import ../rules/gardens { gardens_per_street }
import ../rules/outing { Choice, Outing }
import ../rules/street { opening_seconds }
import ../rules/yards { Day }
import ./dashboard { Target }
import ./street_picker { StreetPicker }

pub view Welcome() {
  <hgroup class="title">
    <h1>"Peg on the Line"</h1>
    <p>"Flip to the far pole before the rain, and leave the wash hanging."</p>
  </hgroup>
  <section class="lawn-card paper" aria-label="Choose a day">
    <tabs.Tabs
      id="days"
      aria-label="Wash day"
      items={Day.all.map(day => Choice.weekday(day)) + [game.saturday]}
      selected={game.choice}
      on.select={game.choose(value)}
    >
      view label(choice) { <TabLabel choice={choice}/> }
    </tabs.Tabs>
    <tabs.Panel id="days"><Forecast outing={game.outing}/></tabs.Panel>

    // A phone has room for only one of these, and the pause dialog has the moves too.
    if game.choice is :weekday(_) { <Moves/> }
  </section>
}

view TabLabel(choice: Choice) {
  live stars = game.best_for(choice).stars

  <span class="day">
    <span class="wide-only">{choice.label()}</span>
    <span class="narrow-only">{choice.label().first_bytes(3)}</span>
    <span class="stars" role="img" aria-label={@stars.with_noun("star", "stars")}>
      for place in 1..=3 {
        <span class="star" class.earned={place <= @stars}><Icon name={icons.star}/></span>
      }
    </span>
  </span>
}

// A title, and a sentence about the wash and the rain.
fn outlook(outing: Outing) -> (Text, Text) {
  match outing {
    :weekday(day, _) =>
      (day.title, "{day.yard().laundry.size} garments, and rain in {day.rain_seconds()} seconds.")
    :saturday(street) => (
      "Street {street.number}",
      "{gardens_per_street} gardens, and rain in {opening_seconds} seconds.",
    )
  }
}

view Forecast(outing: Outing) {
  choice = outing.choice()
  (title, sentence) = outlook(outing)
  best = game.best_for(choice).points

  <div class="forecast">
    <hgroup>
      <h2>{title}</h2>
      <p>
        {sentence}
        if best > 0 { " Your best is {best.with_commas()}." }
      </p>
    </hgroup>
    <button class="primary" autofocus on.click={game.start(game.choice)}>"Start"</button>
    <div class="aims">
      <Target words={choice.target()}/>
      if choice is :saturday(_) {
        <span class="earning">"Each garment left hanging earns a second."</span>
      }
    </div>
    if choice is :saturday(_) { <div class="streets"><StreetPicker/></div> }
  </div>
}

pub view Moves() {
  <ol class="moves">
    <li><b>"Lean" <kbd>"←"</kbd> <kbd>"→"</kbd></b> " to aim your flip."</li>
    <li><b>"Open" <kbd>"Space"</kbd></b> " and hold it to fly."</li>
    <li><b>"Let go"</b> " to clamp on again."</li>
  </ol>
}
