// The player's best result for each weekday, and for each of Saturday's streets.
import json { Json }

pub data Best { points: Int = 0, stars: Int = 0 }
pub Best is Json

// Each goes by a name, such as "monday" or "street 7", so that what's saved outlasts a change to
// the week. `by_day` has the streets too, but browsers have saved it under that word.
pub data Bests { by_day: Map<Text, Best> = Map() }
pub Bests is Json

pub fn Bests.named(self, name: Str) -> Best { @by_day.get(name) else Best {} }

pub fn Bests.add(edit self, name: Str, latest: Best) {
  // A bad run never costs the player a best, under that name or any other.
  claim @named(name).points == max(old @named(name).points, latest.points)
  claim @named(name).stars == max(old @named(name).stars, latest.stars)
  claim every other, best in old @by_day { other == name or @by_day.get(other) == best }

  best = @named(name)
  @by_day[name] = Best {
    points: max(best.points, latest.points),
    stars: max(best.stars, latest.stars),
  }
}
