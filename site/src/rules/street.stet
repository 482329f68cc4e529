// A run along a street: its gardens one after another, under one rain clock.
import ./gardens { Garden, StreetNumber, gardens_of, gardens_per_street }
import ./hero { Controls }
import ./line { ticks_per_second }
import ./run { Run }

pub const opening_seconds = 60
pub const opening_ticks = opening_seconds * ticks_per_second

pub type Stage = racing | between_gardens | finished | rained_on

// What came of one garden.
pub data Leg { hanging: Size, fallen: Size, raced_ticks: Int }

fn Leg.new(crossing: Run) -> Leg {
  Leg {
    hanging: crossing.wash.hanging().size,
    fallen: crossing.wash.fallen().size,
    raced_ticks: crossing.raced_ticks,
  }
}

// `behind` has the gardens that the peg has left, and `crossing` is the one that it's in.
pub type Street {
  pub readonly number: StreetNumber,
  pub readonly gardens: List<Garden>,
  pub readonly behind: List<Leg>,
  pub readonly crossing: Run,
}
  // A number always gives the same street, however it's played.
  claim identical(@gardens, gardens_of(@number))
  claim @behind.size < @gardens.size == gardens_per_street
  claim identical(@crossing.yard, @gardens[@behind.size].yard(@crossing.yard.rain_ticks))
  // The clock carries over to the tick, and each garden that's behind has paid once.
  claim @crossing.yard.rain_ticks
    == opening_ticks
      + ticks_per_second * @behind.sum(leg => leg.hanging)
      - @behind.sum(leg => leg.raced_ticks)
  // The garments add up in each garden that's behind.
  claim every i, leg in @behind { leg.hanging + leg.fallen == @gardens[i].laundry.size }

pub fn Street.new(number: StreetNumber) -> Street {
  claim result.number == number and result.place() == 1 and result.stage() == :racing
  claim result.ticks_left() == 60 * 120 and result.is_untouched()

  gardens = gardens_of(number)
  Street { number, gardens, behind: [], crossing: Run(gardens[0].yard(opening_ticks)) }
}

// The garden that the peg is in has all its wash up, and the wind where it starts.
pub spec fn Street.is_untouched(self) -> Bool {
  @crossing.wash.garments == @garden().laundry and @crossing.ticks == @garden().wind_start
}

// The first garden's place is 1.
pub fn Street.place(self) -> Int { @behind.size + 1 }
pub fn Street.garden(self) -> read Garden { @gardens[@behind.size] }

pub fn Street.entered(self) -> List<Leg> { @behind + [Leg(@crossing)] }

pub fn Street.crossed(self) -> List<Leg> {
  claim result.size == @behind.size + if @crossing.ending == :reached_pole { 1 } else { 0 }

  if @crossing.ending == :reached_pole { @entered() } else { @behind }
}

// What this garden's far pole has added to the clock.
pub fn Street.seconds_earned(self) -> Int {
  has_paid = @crossing.ending == :reached_pole and @place() < gardens_per_street
  if has_paid { @crossing.wash.hanging().size } else { 0 }
}

pub fn Street.ticks_left(self) -> Int {
  // The time left is always 60 seconds, plus one for each garment left hanging in a crossed garden
  // but the eighth, less the time raced.
  spec paying = if @crossed().size == 8 { @behind } else { @crossed() }
  claim result == 120 * (60 + paying.sum(leg => leg.hanging)) - @raced_ticks()
  claim result >= 0

  @crossing.ticks_until_rain() + @seconds_earned() * ticks_per_second
}

pub spec fn Street.raced_ticks(self) -> Int {
  @behind.sum(leg => leg.raced_ticks) + @crossing.raced_ticks
}

pub fn Street.stage(self) -> Stage {
  // Eight far poles finish a street, even with no time to spare. Short of that, the rain comes
  // exactly when the time is gone.
  claim (result == :finished) == (@crossed().size == 8)
  claim (result == :rained_on) == (@crossed().size < 8 and @ticks_left() == 0)
  claim (result == :racing) == (@crossing.ending is none)

  match @crossing.ending {
    none => :racing
    some(:rained_on) => :rained_on
    some(:reached_pole) if @place() == gardens_per_street => :finished
    some(:reached_pole) => if @ticks_left() > 0 { :between_gardens } else { :rained_on }
  }
}

pub fn Street.tick(edit self, controls: Controls) {
  claim @number == old @number and identical(@behind, old @behind)
  claim if old @stage() == :racing {
    @raced_ticks() == old @raced_ticks() + 1
  } else {
    identical(self, old self)
  }

  @crossing.tick(controls)
}

// Lets the garden move while nobody is racing.
pub fn Street.drift(edit self) {
  // The clock stands still, and no count changes.
  claim @number == old @number and @stage() == old @stage() and @ticks_left() == old @ticks_left()
  claim @entered() == old @entered() and @crossed() == old @crossed()

  @crossing.drift()
}

// This does nothing unless the peg is between gardens.
pub fn Street.enter_next_garden(edit self) {
  // No garden pays twice, and nothing changes a crossed garden's count.
  claim @number == old @number and @crossed() == old @crossed()
  claim @ticks_left() == old @ticks_left() and @raced_ticks() == old @raced_ticks()
  claim if old @stage() == :between_gardens {
    @place() == old @place() + 1 and @stage() == :racing and @is_untouched()
  } else {
    identical(self, old self)
  }

  if @stage() != :between_gardens { return }
  next = Run(@gardens[@place()].yard(@ticks_left()))
  @behind.push(Leg(@crossing))
  @crossing = next
}
