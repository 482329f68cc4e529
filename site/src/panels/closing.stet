// The card under the closing view of the yard.
import icons { Icon }
import ../game
import ../rules/gardens { gardens_per_street }
import ../rules/outing { Choice, Outing }
import ../rules/run { Run }
import ../rules/score { Tally, in_seconds, most_of, on_the_clock }
import ../rules/street { Street }
import ../rules/street_score { StreetTally, brisk_spare_seconds }
import ../rules/yards { Day }

fn verdict(has_won: Bool, is_tidy: Bool, fallen: Int) -> Text {
  if not has_won { return "The rain got there first" }
  if fallen == 0 { return "Not a stitch dropped!" }
  if is_tidy { "Home and dry!" } else { "Across, but oh, the wash…" }
}

pub view ClosingCard(outing: Outing) {
  <section
    class="closing lawn-card paper"
    class.arriving={game.is_arriving}
    class.between={outing.is_between_gardens()}
    aria-labelledby="verdict"
  >
    match outing {
      :weekday(day, crossing) => <DayResult day={day} crossing={crossing}/>
      :saturday(street) if outing.is_between_gardens() => <GardenResult street={street}/>
      :saturday(street) => <StreetResult street={street}/>
    }
  </section>
}

view DayResult(day: Day, crossing: Run) {
  tally = Tally(crossing)
  next: Choice = if day.next() is some(later) { :weekday(later) } else { game.saturday }

  <hgroup>
    <h2 id="verdict">{verdict(tally.has_crossed, tally.is_tidy(), tally.fallen)}</h2>
    <p class="count">
      "Of {day.label}’s {tally.hanging + tally.fallen} garments, "
      "you left {tally.hanging} on the line and {tally.fallen} in the grass."
    </p>
    if not tally.has_crossed {
      <p class="reach">"The peg got {crossing.percent_crossed()}% of the way along the line."</p>
    }
  </hgroup>
  if tally.has_crossed {
    <div class="results">
      <ul class="goals">
        <Goal is_met={true}>"Beat the rain"</Goal>
        <TidyGoal is_met={tally.is_tidy()} garments={tally.hanging + tally.fallen}/>
        <Goal is_met={tally.is_brisk(day.brisk_seconds)}>
          "Cross in {day.brisk_seconds} s (you took {in_seconds(tally.tenths)})"
        </Goal>
      </ul>
      <Points total={tally.points()}>
        <Part label="{tally.hanging} hanging" points={tally.wash_points()}/>
        <Part label="{in_seconds(tally.spare_tenths)} to spare" points={tally.time_points()}/>
      </Points>
    </div>
  }
  <Choices next={if tally.has_crossed { next } else { none }}/>
}

view GardenResult(street: Street) {
  tally = Tally(street.crossing)

  <hgroup>
    <h2 id="verdict">"Garden {street.place()} of {gardens_per_street} crossed"</h2>
    <p class="count">"You left {tally.hanging} on the line and {tally.fallen} in the grass."</p>
  </hgroup>
  <dl class="clock">
    <div><dt>"Earned"</dt><dd>"{street.seconds_earned()} s"</dd></div>
    <div><dt>"Time left"</dt><dd>{in_seconds(on_the_clock(street.ticks_left()))}</dd></div>
  </dl>
  <div class="row">
    <button class="primary" autofocus on.click={game.enter_next_garden()}>"Next garden"</button>
    <button on.click={game.start(game.choice)}>"Restart"</button>
    <button class="ghost" on.click={game.choose(game.choice)}>"All days"</button>
  </div>
}

view StreetResult(street: Street) {
  tally = StreetTally(street)
  spare = in_seconds(tally.spare_tenths)

  <hgroup>
    <h2 id="verdict">{verdict(tally.has_finished, tally.is_tidy(), tally.fallen)}</h2>
    <p class="count">
      "You crossed {tally.crossed.with_noun("garden", "gardens")} of street {street.number}, "
      "and left {tally.hanging} on the line and {tally.fallen} in the grass."
    </p>
    if not tally.has_finished {
      <p class="reach">
        "The peg got {street.crossing.percent_crossed()}% of the way along garden {street.place()}."
      </p>
    }
  </hgroup>
  <div class="results">
    if tally.has_finished {
      <ul class="goals">
        <Goal is_met={true}>"Finish the street"</Goal>
        <TidyGoal is_met={tally.is_tidy()} garments={tally.hanging + tally.fallen}/>
        <Goal is_met={tally.is_brisk()}>
          "Have {brisk_spare_seconds} s to spare (you had {spare})"
        </Goal>
      </ul>
    }
    <Points total={tally.points()}>
      if tally.has_finished {
        <Part label="{tally.kept} hanging" points={tally.wash_points()}/>
        <Part label="{spare} to spare" points={tally.time_points()}/>
      } else {
        <Part label="{tally.kept} hanging in crossed gardens" points={tally.wash_points()}/>
      }
    </Points>
  </div>
  <Choices next={none}/>
}

view TidyGoal(is_met: Bool, garments: Int) {
  <Goal is_met={is_met}>"Leave {most_of(garments)} or more hanging"</Goal>
}

view Goal(is_met: Bool, children: view()) {
  <li class.met={is_met}>
    <span
      class="star"
      class.earned={is_met}
      role="img"
      aria-label={if is_met { "Earned" } else { "Missed" }}
    >
      <Icon name={icons.star}/>
    </span>
    children()
  </li>
}

view Points(total: Int, children: view()) {
  <dl class="points">
    children()
    <div class="total">
      <dt>
        if game.is_new_best { "New best" } else { "Score" }
      </dt>
      <dd>{total.with_commas()}</dd>
    </div>
  </dl>
}

view Part(label: Str, points: Int) {
  <div><dt>{label}</dt><dd>{points.with_commas()}</dd></div>
}

view Choices(next: Choice?) {
  <div class="row">
    if next is some(later) {
      <button class="primary" autofocus on.click={game.start(later)}>
        "On to {later.label()}"
      </button>
      <button on.click={game.start(game.choice)}>"Try again"</button>
    } else {
      <button class="primary" autofocus on.click={game.start(game.choice)}>"Try again"</button>
    }
    <button class="ghost" on.click={game.choose(game.choice)}>"All days"</button>
  </div>
}
