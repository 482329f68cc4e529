// What the player needs to know during a run.
import icons { Icon }
import ../rules/run { Run }
import ../rules/score { Tally, in_seconds }
import ../rules/wind

pub view Dashboard(crossing: Run) {
  live tally = Tally(crossing)
  live spell = wind.spell(crossing.seconds())

  <header class="dashboard paper">
    <dl>
      <div class="rain-clock" class.urgent={@tally.spare_tenths < 100}>
        <dt><Icon name={icons.cloud_rain}/>"Rain in"</dt>
        <dd>{in_seconds(@tally.spare_tenths)}</dd>
      </div>
      <div><dt><Icon name={icons.shirt}/>"Hanging"</dt><dd>"{@tally.hanging}"</dd></div>
      <div><dt><Icon name={icons.arrow_down_to_line}/>"Fallen"</dt><dd>"{@tally.fallen}"</dd></div>
      <div class="wind"><dt><Icon name={icons.wind}/>"Wind"</dt><dd>{@spell.label}</dd></div>
    </dl>
    <progress
      aria-label="Way to the far pole"
      max={crossing.line.length()}
      value={crossing.hero.jaws.x.round()}
    ></progress>
  </header>
}
