// The player's best result for each weekday, and for each of Saturday's streets.
import json { Json }

pub data Best { points: Int = 0, stars: Int = 0 }
pub Best is Json

// The days go by name, so that what's saved outlasts a change to the week.
pub data Bests { by_day: Map<Text, Best> = Map() }
pub Bests is Json

pub fn Bests.on(self, day: Str) -> Best { @by_day.get(day) else Best {} }

pub fn Bests.add(edit self, day: Str, latest: Best) {
  // A bad run never costs the player a record, on that day or any other.
  claim @on(day).points == max(old @on(day).points, latest.points)
  claim @on(day).stars == max(old @on(day).stars, latest.stars)
  claim every other, best in old @by_day { other == day or @by_day.get(other) == best }

  best = @on(day)
  @by_day[day] = Best {
    points: max(best.points, latest.points),
    stars: max(best.stars, latest.stars),
  }
}
