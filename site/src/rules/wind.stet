// The wind always blows toward the far pole, in a round that a player can learn: a breeze, a gust,
// and then a short lull.
import math { pi }
import ./line { ticks_per_second }

// The wind's strength at each whole second of its round.
const round = [0.55, 0.6, 0.65, 1.0, 0.95, 0.55, 0.0, 0.05]
pub const round_ticks = round.size * ticks_per_second

pub table Spell | label: Str {
  lull          | "Lull"
  breeze        | "Breeze"
  gust          | "Gust"
}

// From 0 in a dead calm to 1 at the top of a gust.
pub fn strength(seconds: F64) -> F64 {
  whole = seconds.floor().to_int_clamped()
  from = round[whole.floor_mod(round.size)]
  to = round[(whole + 1).floor_mod(round.size)]
  eased = (1.0 - ((seconds - seconds.floor()) * pi).cos()) / 2.0
  from + (to - from) * eased
}

pub fn spell(seconds: F64) -> Spell {
  now = strength(seconds)
  if now < 0.25 { :lull } else if now < 0.75 { :breeze } else { :gust }
}

// This is rounded up, and is 0 in a lull. A lull lasts over a second, so whole steps can't miss it.
pub fn seconds_until_lull(seconds: F64) -> Int {
  for ahead in 0..round.size {
    if spell(seconds + F64(ahead)) == :lull { return ahead }
  }

  panic("the wind's round has no lull")
}

// How hard the wind heaves the line up or down, as an acceleration. A gust heaves far harder than
// a breeze.
pub fn heave(seconds: F64) -> F64 { 420.0 * strength(seconds).powi(3) * (seconds * 6.5).sin() }
