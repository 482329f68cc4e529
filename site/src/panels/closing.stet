// The card under the closing view of the yard.
import icons { Icon }
import ../game
import ../rules/score { Tally, in_seconds, most_of }
import ../rules/yards { Day }

fn verdict(tally: Tally) -> Text {
  if not tally.has_crossed { return "The rain got there first" }
  if tally.fallen == 0 { return "Not a stitch dropped!" }
  if tally.is_tidy() { "Home and dry!" } else { "Across, but oh, the wash…" }
}

pub view ClosingCard(day: Day, tally: Tally) {
  <section
    class="closing lawn-card paper"
    class.arriving={game.takes_controls}
    aria-labelledby="verdict"
  >
    <hgroup>
      <h2 id="verdict">{verdict(tally)}</h2>
      <p class="count">
        "Of {day.label}’s {tally.hanging + tally.fallen} garments, "
        "you left {tally.hanging} on the line and {tally.fallen} in the grass."
      </p>
      if not tally.has_crossed {
        <p class="reach">
          "The peg got {game.crossing.percent_crossed()}% of the way along the line."
        </p>
      }
    </hgroup>
    if tally.has_crossed {
      <div class="results"><Goals day={day} tally={tally}/><Points tally={tally}/></div>
    }
    <Choices day={day} has_crossed={tally.has_crossed}/>
  </section>
}

view Goals(day: Day, tally: Tally) {
  <ul class="goals">
    <Goal is_met={tally.has_crossed}>"Beat the rain"</Goal>
    <Goal is_met={tally.is_tidy()}>
      "Leave {most_of(tally.hanging + tally.fallen)} or more hanging"
    </Goal>
    <Goal is_met={tally.is_brisk(day.brisk_seconds)}>
      "Cross in {day.brisk_seconds} s (you took {in_seconds(tally.tenths)})"
    </Goal>
  </ul>
}

view Goal(is_met: Bool, children: view()) {
  <li class.met={is_met}>
    <span
      class="star"
      class.earned={is_met}
      role="img"
      aria-label={if is_met { "Earned" } else { "Missed" }}
    >
      <Icon name={icons.star}/>
    </span>
    children()
  </li>
}

view Points(tally: Tally) {
  <dl class="points">
    <div><dt>"{tally.hanging} hanging"</dt><dd>{tally.wash_points().with_commas()}</dd></div>
    <div>
      <dt>"{in_seconds(tally.spare_tenths)} to spare"</dt>
      <dd>{tally.time_points().with_commas()}</dd>
    </div>
    <div class="total">
      <dt>
        if game.is_new_best { "New best" } else { "Score" }
      </dt>
      <dd>{tally.points().with_commas()}</dd>
    </div>
  </dl>
}

view Choices(day: Day, has_crossed: Bool) {
  <div class="row">
    if has_crossed and day.next() is some(next) {
      <button class="primary" autofocus on.click={game.start(next)}>"On to {next.label}"</button>
      <button on.click={game.start(day)}>"Try again"</button>
    } else {
      <button class="primary" autofocus on.click={game.start(day)}>"Try again"</button>
    }
    <button class="ghost" on.click={game.choose(day)}>"All days"</button>
  </div>
}
