// The card under the closing view of the yard.
import icons { Icon }
import ../game
import ../rules/gardens { gardens_per_street }
import ../rules/outing { Choice, Outing }
import ../rules/score { Score, Tally, in_seconds, most_of, on_the_clock }
import ../rules/street { Street }
import ../rules/street_score { brisk_spare_seconds }

pub view ClosingCard(outing: Outing) {
  <section
    class="closing lawn-card paper"
    class.arriving={game.is_arriving}
    class.between={outing.is_between_gardens()}
    aria-labelledby="verdict"
  >
    match outing {
      :saturday(street) if outing.is_between_gardens() => <GardenResult street={street}/>
      else => <FinalResult outing={outing}/>
    }
  </section>
}

view GardenResult(street: Street) {
  tally = Tally(street.crossing)

  <hgroup>
    <h2 id="verdict">"Garden {street.place()} of {gardens_per_street} crossed"</h2>
    <p class="count">"You left {tally.hanging} on the line and {tally.fallen} in the grass."</p>
  </hgroup>
  <dl class="clock">
    <div><dt>"Earned"</dt><dd>"{street.seconds_earned()} s"</dd></div>
    <div><dt>"Time left"</dt><dd>{in_seconds(on_the_clock(street.ticks_left()))}</dd></div>
  </dl>
  <div class="row">
    <button class="primary" autofocus on.click={game.enter_next_garden()}>"Next garden"</button>
    <button on.click={game.start(game.choice)}>"Restart"</button>
    <button class="ghost" on.click={game.choose(game.choice)}>"All days"</button>
  </div>
}

// The words in which a weekday's last card and a street's differ.
data Wording { count: Text, whole_way: Text, first_goal: Text, time_goal: Text }

fn wording(outing: Outing, score: Score) -> Wording {
  left = "left {score.hanging} on the line and {score.fallen} in the grass"
  match outing {
    :weekday(day, crossing) => Wording {
      count: "Of {day.label}’s {score.garments()} garments, you {left}.",
      whole_way: "the line",
      first_goal: "Beat the rain",
      time_goal: "Cross in {day.brisk_seconds} s (you took {in_seconds(Tally(crossing).tenths)})",
    }
    :saturday(street) => {
      gardens = street.crossed().size.with_noun("garden", "gardens")
      spare = in_seconds(score.spare_tenths)
      Wording {
        count: "You crossed {gardens} of street {street.number}, and {left}.",
        whole_way: "garden {street.place()}",
        first_goal: "Finish the street",
        time_goal: "Have {brisk_spare_seconds} s to spare (you had {spare})",
      }
    }
  }
}

fn verdict(score: Score) -> Text {
  if not score.has_won { return "The rain got there first" }
  if score.fallen == 0 { return "Not a stitch dropped!" }
  if score.is_tidy() { "Home and dry!" } else { "Across, but oh, the wash…" }
}

// Each weekday leads on to the next, and Friday to Saturday.
fn day_after(outing: Outing) -> Choice? {
  :weekday(day, _) = outing else return none
  if day.next() is some(later) { Choice.weekday(later) } else { game.saturday }
}

view FinalResult(outing: Outing) {
  score = outing.score()
  words = wording(outing, score)

  <hgroup>
    <h2 id="verdict">{verdict(score)}</h2>
    <p class="count">{words.count}</p>
    if not score.has_won {
      <p class="reach">
        "The peg got {outing.crossing().percent_crossed()}% of the way along {words.whole_way}."
      </p>
    }
  </hgroup>

  // A street scores even if it's rained on.
  if score.has_won or outing is :saturday(_) {
    <div class="results">
      if score.has_won {
        <ul class="goals">
          <Goal is_met={true}>{words.first_goal}</Goal>
          <Goal is_met={score.is_tidy()}>"Leave {most_of(score.garments())} or more hanging"</Goal>
          <Goal is_met={score.is_brisk()}>{words.time_goal}</Goal>
        </ul>
      }
      <Points score={score}/>
    </div>
  }
  <Choices next={if score.has_won { day_after(outing) } else { none }}/>
}

view Goal(is_met: Bool, children: view()) {
  <li class.met={is_met}>
    <span
      class="star"
      class.earned={is_met}
      role="img"
      aria-label={if is_met { "Earned" } else { "Missed" }}
    >
      <Icon name={icons.star}/>
    </span>
    children()
  </li>
}

view Points(score: Score) {
  <dl class="points">
    if score.has_won {
      <Part label="{score.kept} hanging" points={score.wash_points()}/>
      <Part label="{in_seconds(score.spare_tenths)} to spare" points={score.time_points()}/>
    } else {
      <Part label="{score.kept} hanging in crossed gardens" points={score.wash_points()}/>
    }
    <div class="total">
      <dt>
        if game.is_new_best { "New best" } else { "Score" }
      </dt>
      <dd>{score.points().with_commas()}</dd>
    </div>
  </dl>
}

view Part(label: Str, points: Int) {
  <div><dt>{label}</dt><dd>{points.with_commas()}</dd></div>
}

view Choices(next: Choice?) {
  <div class="row">
    if next is some(later) {
      <button class="primary" autofocus on.click={game.start(later)}>
        "On to {later.label()}"
      </button>
      <button on.click={game.start(game.choice)}>"Try again"</button>
    } else {
      <button class="primary" autofocus on.click={game.start(game.choice)}>"Try again"</button>
    }
    <button class="ghost" on.click={game.choose(game.choice)}>"All days"</button>
  </div>
}
