// One crossing of a yard. The same controls always give the same run.
import ./billow { Billow }
import ./bite
import ./hero { Controls, Footing, Hero }
import ./line { Line, tick_seconds, ticks_per_second }
import ./plane { Point, direction, point }
import ./wash { Garment, Knot, Wash }
import ./wind
import ./yards { Yard }

part proofs/run

const start_x = 80.0

// The hero brushes past another peg at anything under this speed.
const knocking_speed = 190.0
const knocking_reach = 17.0

// A peg's middle stands this far above the line.
const peg_height = 14.0

// A hop pushes the line down as a landing at this speed would.
const kick_speed = 200.0

pub type Ending = reached_pole | rained_on

// A peg gives way under a shirt or jeans whose time is up. A garment is known by its position in
// the wash.
pub type Incident =
  | hopped
  | clamped
  | rebounded
  | tumbled
  | set_down
  | knocked(Knot)
  | gave_way(Knot)
  | dropped(garment: Int)

pub data Happening { incident: Incident, tick: Int, place: Point }

pub type Run {
  pub readonly yard: Yard,
  pub readonly wash: Wash,
  pub readonly line: Line,
  pub readonly hero: Hero,
  // The wind goes by this clock, so it starts wherever the yard's wind does.
  pub readonly ticks: Int,
  // The yard goes on moving before and after the race, but this clock doesn't.
  pub readonly raced_ticks: Int = 0,
  pub readonly ending: Ending? = none,
  // The furthest along the line that the jaws have been in the race.
  pub readonly furthest_x: F64 = start_x,
  // The pictures and the sounds follow this.
  pub readonly history: List<Happening> = [],
}
  // The wash is always the one that was pegged out, garment for garment.
  claim @wash.garments.size == @yard.laundry.size
  claim every i, garment in @wash.garments {
    garment.kind == @yard.laundry[i].kind and garment.first_knot == @yard.laundry[i].first_knot
  }
  // No peg ever moves, and none is added.
  claim every i, garment in @wash.garments {
    every knot: Knot { not garment.has_peg(knot) or @yard.laundry[i].has_peg(knot) }
  }
  // No garment has fallen from a peg that's still on the line, or come loose from one.
  claim every i, pegged_out in @yard.laundry {
    every knot: Knot {
      if pegged_out.has_peg(knot) and @wash.has_peg(knot) { @wash.garments[i].has_peg(knot) }
    }
  }
  // The hero's gap is measured from this line, and a hero that holds is right on it.
  claim identical(@hero.gap, depth(@hero, @line))
  claim if @hero.is_holding() { identical(@hero.jaws.y, @line.height_at(@hero.jaws.x)) }
  // There's never a moment when closed jaws touch the line and don't hold.
  claim if not @hero.is_open and depth(@hero, @line).abs() <= hero.reach { @hero.is_holding() }
  // A peg that has crossed has hold of the line, or else the robin would take it to the far pole.
  claim if @ending == :reached_pole {
    @hero.is_holding() or is_by_far_pole(@hero.last_hold_x, @line)
  }
  // No race goes on past the rain, and none is rained on early.
  claim 0 <= @raced_ticks <= @yard.rain_ticks
  claim if @ending != :reached_pole {
    (@ending == :rained_on) == (@raced_ticks == @yard.rain_ticks)
  }

pub fn Run.new(yard: Yard) -> Run {
  claim identical(result.yard, yard) and result.wash.garments == yard.laundry
  claim result.raced_ticks == 0 and result.ending is none and result.ticks == yard.wind_start

  wash = Wash(yard.laundry)
  settled = Line.at_rest(wash.loads(yard.far_pole + 1), yard.props)
  Run { yard, wash, line: settled, hero: Hero(settled, start_x), ticks: yard.wind_start }
}

pub fn Run.seconds(self) -> F64 { F64(@ticks) * tick_seconds }
pub fn Run.ticks_until_rain(self) -> Int { @yard.rain_ticks - @raced_ticks }

// For how long the yard has moved with nobody racing.
pub fn Run.seconds_adrift(self) -> F64 {
  F64(@ticks - @yard.wind_start - @raced_ticks) / F64(ticks_per_second)
}

// From 0 at the start to 1 when the rain falls.
pub fn Run.rain_nearness(self) -> F64 { F64(@raced_ticks) / F64(@yard.rain_ticks) }

// How far along the line the peg has got. It's rounded down, so only a crossing makes it 100.
pub fn Run.percent_crossed(self) -> Int {
  if @ending == :reached_pole { return 100 }
  (100.0 * @furthest_x / @line.length()).floor().to_int() else panic("the peg is nowhere")
}

pub fn Run.age_of(self, happening: Happening) -> F64 { F64(@ticks - happening.tick) * tick_seconds }

pub fn Run.latest(self, incident: Incident) -> Happening? {
  @history.last_where(happening => happening.incident == incident)
}

pub fn Run.knocks(self) -> List<Happening> {
  @history.filter(happening => happening.incident is :knocked(_))
}

pub fn Run.lost_pegs(self) -> List<Happening> {
  @history.filter(happening => happening.incident is :knocked(_) | :gave_way(_))
}

// A coat has just fallen, and the hero hasn't yet used the spring that it left in the line.
pub fn Run.is_catapulting(self) -> Bool {
  for _, happening in reverse @history {
    if happening.incident == :hopped or @age_of(happening) > 0.45 { return false }
    if happening.incident is :dropped(i) and @wash.garments[i].kind == :coat {
      return @hero.gap <= 0.0
    }
  }

  false
}

pub fn Run.billows(self) -> List<Billow> {
  // Each sheet billows where it hangs, and one that has fallen doesn't.
  spec sheets = @wash.garments.filter(garment => garment.kind == :sheet and garment.hold != :fallen)
  claim result.size == sheets.size
  claim every i, sheet in sheets {
    identical(result[i], Billow(sheet, @line, wind.strength(@seconds())))
  }

  billow.all_in(@wash, @line, wind.strength(@seconds()))
}

pub fn Run.tick(edit self, controls: Controls) {
  spec was_racing = old @ending is none

  claim identical(@yard, old @yard)
  claim if was_racing { @raced_ticks == old @raced_ticks + 1 } else { identical(self, old self) }

  // Reaching the pole wins, even in the very tick of the rain or of a fall in the grass. But a peg
  // that has landed short can't cross until the robin has let it go.
  claim if was_racing {
    (@ending == :reached_pole)
      == (@hero.is_at_far_pole(@line) and old @hero.footing is not :rescued(_))
  }

  // The line moves under the wash as it is at the end of the tick, so weight leaves at once.
  claim if was_racing { identical(@line, carrying(old self, self)) }

  // Closed jaws that touch the line hold, until a squeeze opens them.
  claim if was_racing { clamps_on_touching(old self, self) }
  claim if not controls.is_squeezing { keeps_its_hold(old @hero, @hero) }
  claim if was_racing and controls.is_squeezing { @hero.is_open }
  claim if was_racing and not controls.is_squeezing and old @hero.can_close() { not @hero.is_open }

  // A player who has let go never loses the line, however stiff the jaws are.
  claim if not controls.is_squeezing { not slips_past_the_line(old self, self) }

  // A tick takes away the pegs that the hero hits and those that give way. It takes no others, and
  // none ever comes back.
  claim every i, garment in old @wash.garments {
    every knot: Knot {
      @wash.garments[i].has_peg(knot)
        == (garment.has_peg(knot)
          and not (was_racing
            and ((old @wash).is_giving_way(knot) or hits(old @hero, old @line, knot))))
    }
  }

  // A garment falls only when its last peg is gone.
  claim every i, garment in old @wash.garments {
    @wash.garments[i].is_hanging()
      or every knot: Knot { not (garment.has_peg(knot) and @wash.has_peg(knot)) }
  }

  // Each garment's strain keeps time with the rain's clock, from the tick after it loses a peg.
  claim every i, garment in old @wash.garments {
    @wash.garments[i].strained_ticks
      == garment.strained_ticks + if was_racing and garment.is_straining() { 1 } else { 0 }
  }

  // What has fallen stays fallen.
  claim every i, garment in old @wash.garments {
    garment.is_hanging() or not @wash.garments[i].is_hanging()
  }

  if @ending is not none { return }

  // The robin turns a peg upright and moves it about, and neither can win the race.
  has_missed = @hero.footing is :rescued(_)

  // The wash comes first, so a garment's weight goes in the tick that it falls. Its strain comes
  // before the knocks, so its two seconds start after the tick in which it loses a peg.
  @strain_wash()
  @knock_pegs()
  @move(controls)
  @furthest_x = max(@furthest_x, @hero.jaws.x)

  is_last_tick = @ticks_until_rain() == 1
  @raced_ticks += 1
  if not has_missed and @hero.is_at_far_pole(@line) {
    @ending = :reached_pole
  } else if is_last_tick {
    @ending = :rained_on
  }
}

// Lets the yard move while nobody is racing.
pub fn Run.drift(edit self) {
  // The closing view can't change the result.
  claim identical(@yard, old @yard) and identical(@wash, old @wash)
  claim @raced_ticks == old @raced_ticks and @ending == old @ending
  claim identical(@furthest_x, old @furthest_x)

  // A fallen garment's weight doesn't come back.
  claim identical(@line, carrying(old self, self))

  // A hero that's still in the air when the race ends can clamp too.
  claim clamps_on_touching(old self, self)
  claim keeps_its_hold(old @hero, @hero)
  claim if old @hero.can_close() { not @hero.is_open }
  claim not slips_past_the_line(old self, self)

  // The robin never carries a peg that has crossed back down the line.
  claim if @ending == :reached_pole and old @hero.footing is :rescued(rescue) {
    is_by_far_pole(@hero.last_hold_x, @line)
      and identical(@hero.jaws.x, rescue.jaws(point(@hero.last_hold_x, 0.0)).x)
  }

  @move(Controls {})
}

fn Run.move(edit self, controls: Controls) {
  proved require @ending is none or not controls.is_squeezing

  // The sheets that bar the way are the ones that are drawn.
  claim every Hero.tick(_, _, _, _, barring) returned _ { identical(barring, @billows()[..]) }

  @ticks += 1
  (before, seconds) = (@hero, @seconds())
  loads = @wash.loads(@line.heights.size)
  @line.tick(loads, wind.heave(seconds))
  sheets = billow.all_in(@wash, @line, wind.strength(seconds))
  has_rebounded = @hero.tick(@line, controls, wind.strength(seconds), sheets: sheets)
  if has_rebounded { @record(:rebounded, before.middle()) }
  @follow_footing(before.footing, loads)
}

fn Run.follow_footing(edit self, before: Footing, loads: [Int]) {
  match (before, @hero.footing) {
    (:holding, :flying) => {
      @line.shove(loads, @hero.jaws.x, kick_speed)
      @record(:hopped, @hero.jaws)
    }
    (:flying, :holding) => {
      @line.shove(loads, @hero.jaws.x, @hero.velocity.y)
      @record(:clamped, @hero.jaws)
    }
    (:flying, :rescued(_)) => @record(:tumbled, @hero.middle())
    (:rescued(_), :flying) => @record(:set_down, @hero.tails())
    else => {}
  }
}

fn Run.strain_wash(edit self) {
  claim every i, garment in old @wash.garments {
    @wash.garments[i].strained_ticks
      == garment.strained_ticks + if garment.is_straining() { 1 } else { 0 }
  }

  claim every i, garment in old @wash.garments {
    every knot: Knot {
      @wash.garments[i].has_peg(knot)
        == (garment.has_peg(knot) and not (old @wash).is_giving_way(knot))
    }
  }

  if not @wash.garments.any(garment => garment.is_straining()) { return }
  before = copy @wash
  @wash.strain()
  @record_drops(before, height: 0.0)
  for knot in before.due_pegs() { @record(:gave_way(knot), @peg_place(knot)) }
}

fn Run.knock_pegs(edit self) {
  claim every i, garment in old @wash.garments {
    every knot: Knot {
      @wash.garments[i].has_peg(knot) == (garment.has_peg(knot) and not hits(@hero, @line, knot))
    }
  }

  claim every i, garment in old @wash.garments {
    @wash.garments[i].strained_ticks == garment.strained_ticks
  }

  if @hero.velocity.length() < knocking_speed { return }
  knots = @wash.pegs()
  for at, knot in knots {
    invariant every i, garment in old @wash.garments {
      every other: Knot {
        @wash.garments[i].has_peg(other)
          == (garment.has_peg(other) and not (knots[..at].has(other) and hits(@hero, @line, other)))
      }
    }

    if distance_to(@hero, @peg_place(knot)) < knocking_reach { @knock(knot) }
  }
}

fn Run.peg_place(self, knot: Knot) -> Point { @line.knot_place(knot) - point(0.0, peg_height) }

fn distance_to(body: Hero, place: Point) -> F64 {
  axis = direction(body.angle)
  along = (place - body.jaws).dot(axis).clamp(0.0, hero.length)
  (body.jaws + axis * along - place).length()
}

fn Run.knock(edit self, knot: Knot) {
  claim every i, garment in old @wash.garments {
    every other: Knot {
      @wash.garments[i].has_peg(other) == (garment.has_peg(other) and other != knot)
    }
  }

  claim every i, garment in old @wash.garments {
    @wash.garments[i].strained_ticks == garment.strained_ticks
  }

  before = copy @wash
  @wash.knock(knot)
  @record(:knocked(knot), @peg_place(knot))
  @record_drops(before, height: peg_height)
}

// Records each garment that has fallen since `before`. Its fall starts this high above the line, at
// the last peg that it had: a knock jerks it up, and one that slips only goes down.
fn Run.record_drops(edit self, before: Wash, height: F64) {
  for i, garment in before.garments {
    if not @wash.garments[i].is_hanging() and garment.pegs().last() is some(knot) {
      @record(:dropped(i), @line.knot_place(knot) - point(0.0, height))
    }
  }
}

fn Run.record(edit self, incident: Incident, place: Point) {
  @history.push(Happening { incident, tick: @ticks, place })
}
