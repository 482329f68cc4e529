// What's being played: a weekday's yard, or one of Saturday's streets.
import ./bests { Best }
import ./gardens { StreetNumber }
import ./hero { Controls }
import ./run { Run }
import ./score { Score, Tally }
import ./street { Street, opening_ticks }
import ./street_score { brisk_spare_seconds, score_of }
import ./yards { Day }

pub type Choice = weekday(Day) | saturday(StreetNumber)

pub fn Choice.label(self) -> Text {
  match self {
    :weekday(day) => day.label
    :saturday(_) => "Saturday"
  }
}

// The name under which its best is saved.
pub fn Choice.best_name(self) -> Text {
  match self {
    :weekday(day) => day.name
    :saturday(number) => "street {number}"
  }
}

// What it takes to earn the third star.
pub fn Choice.target(self) -> Text {
  match self {
    :weekday(day) => day.target()
    :saturday(_) => "Finish with {brisk_spare_seconds} s to spare"
  }
}

pub type Outing = weekday(Day, Run) | saturday(Street)

pub fn Outing.new(choice: Choice) -> Outing {
  match choice {
    :weekday(day) => :weekday(day, Run(day.yard()))
    :saturday(number) => :saturday(Street(number))
  }
}

pub fn Outing.choice(self) -> Choice {
  match self {
    :weekday(day, _) => :weekday(day)
    :saturday(street) => :saturday(street.number)
  }
}

// The yard or garden that the peg is in.
pub fn Outing.crossing(self) -> read Run {
  match self {
    :weekday(_, crossing) => crossing
    :saturday(street) => street.crossing
  }
}

pub fn Outing.tick(edit self, controls: Controls) {
  match edit self {
    :weekday(_, crossing) => crossing.tick(controls)
    :saturday(street) => street.tick(controls)
  }
}

pub fn Outing.drift(edit self) {
  match edit self {
    :weekday(_, crossing) => crossing.drift()
    :saturday(street) => street.drift()
  }
}

pub fn Outing.is_between_gardens(self) -> Bool {
  self is :saturday(street) and street.stage() == :between_gardens
}

pub fn Outing.is_rained_on(self) -> Bool {
  match self {
    :weekday(_, crossing) => crossing.ending == :rained_on
    :saturday(street) => street.stage() == :rained_on
  }
}

// From 0 to 1, when the rain falls. On a street, the seconds that a pole earns push it back.
pub fn Outing.rain_nearness(self) -> F64 {
  match self {
    :weekday(_, crossing) => crossing.rain_nearness()
    :saturday(street) => max(1.0 - F64(street.ticks_left()) / F64(opening_ticks), 0.0)
  }
}

pub fn Outing.score(self) -> Score {
  match self {
    :weekday(day, crossing) => Tally(crossing).score(day.brisk_seconds)
    :saturday(street) => score_of(street)
  }
}

// What this outing adds to the bests, if anything.
pub fn Outing.best_to_save(self) -> Best? {
  // A weekday counts only if it's crossed. A street counts once it's finished or rained on.
  claim (result is not none) == match self {
    :weekday(_, crossing) => crossing.ending == :reached_pole
    :saturday(street) => street.crossed().size == 8 or street.ticks_left() == 0
  }

  worth = @score()
  does_count = worth.has_won or (self is :saturday(_) and @is_rained_on())
  if does_count { Best { points: worth.points(), stars: worth.stars() } } else { none }
}
