// A slow model of which pegs and garments a race has lost, and when. It has its own figures and
// is kept apart from the rules' code, so that one slip can't change both.
import ./run { Incident, Run }
import ./yards { Yard }

// A plain model of the tick in which each peg has left the line, which goes by nothing but the
// knocks and the clock. Two seconds after a shirt or jeans loses one peg, the other goes if it's
// still there.
fn ticks_of_losses(crossing: Run) -> Map<Int, Int> {
  var gone = Map<Int, Int>()
  for knot in crossing.yard.laundry.flat_map(garment => garment.pegs()) {
    if ticks_of(crossing, :knocked(knot)).first() is some(tick) { gone[knot] = tick }
  }

  // Each round follows a row of shared pegs one garment further.
  heavy = crossing.yard.laundry.filter(garment => garment.kind is :shirt | :jeans)
  for _ in heavy {
    for garment in heavy {
      first_loss = garment.pegs().filter_map(knot => gone.get(knot)).min() else continue
      due = first_loss + 240
      if due > crossing.raced_ticks { continue }
      for knot in garment.pegs() { gone[knot] = min(gone.get(knot) else due, due) }
    }
  }

  gone
}

// The ticks of the race, counted from 1, in which this has happened.
fn ticks_of(crossing: Run, incident: Incident) -> List<Int> {
  happenings = crossing.history.filter(happening => happening.incident == incident)
  happenings.map(happening => happening.tick - crossing.yard.wind_start + 1)
}

// The wash and the history both agree with the model.
pub fn expect_losses_as_modeled(crossing: Run, yard: Yard) {
  gone = ticks_of_losses(crossing)
  for knot in Run(yard).wash.pegs() {
    losses = ticks_of(crossing, :knocked(knot)) + ticks_of(crossing, :gave_way(knot))
    expect losses.first() == gone.get(knot) and crossing.wash.pegs().has(knot) != gone.has(knot)
  }

  for i, pegged_out in yard.laundry {
    losses = pegged_out.pegs().filter_map(knot => gone.get(knot)).sorted()
    has_fallen = losses.size == pegged_out.pegs().size
    expect crossing.wash.garments[i].is_hanging() != has_fallen
    expect ticks_of(crossing, :dropped(i)) == losses[losses.size - if has_fallen { 1 } else { 0 }..]
  }
}
