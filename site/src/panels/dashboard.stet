// What the player needs to know during a run.
import icons { Icon }
import ../rules/gardens { gardens_per_street }
import ../rules/outing { Outing }
import ../rules/score { Tally, in_seconds }
import ../rules/wind

pub view Dashboard(outing: Outing) {
  live tally = Tally(outing.crossing())
  live spell = wind.spell(outing.crossing().seconds())
  live until_lull = wind.seconds_until_lull(outing.crossing().seconds())

  <header class="dashboard paper">
    <dl>
      <div class="rain-clock" class.urgent={@tally.spare_tenths < 100}>
        <dt><Icon name={icons.cloud_rain}/>"Rain in"</dt>
        <dd>{in_seconds(@tally.spare_tenths)}</dd>
      </div>
      <div><dt><Icon name={icons.shirt}/>"Hanging"</dt><dd>"{@tally.hanging}"</dd></div>
      <div><dt><Icon name={icons.arrow_down_to_line}/>"Fallen"</dt><dd>"{@tally.fallen}"</dd></div>
      <div class="wind"><dt><Icon name={icons.wind}/>"Wind"</dt><dd>{@spell.label}</dd></div>
    </dl>
    <div class="notes">
      if outing is :saturday(street) {
        <b class="place">
          <span class="sr-only">"Garden "</span>
          "{street.place()} of {gardens_per_street}"
        </b>
      }
      <Target words={outing.choice().target()}/>
      <span class="lull">
        if @until_lull == 0 { "Lull now" } else { "Lull in {@until_lull} s" }
      </span>
    </div>
    <progress
      aria-label="Way to the far pole"
      max={outing.crossing().line.length()}
      value={outing.crossing().hero.jaws.x.round()}
    ></progress>
  </header>
}

// What it takes to earn the third star.
pub view Target(words: Str) {
  <span class="target">
    <span class="star" role="img" aria-label="Third star"><Icon name={icons.star}/></span>
    {words}
  </span>
}
