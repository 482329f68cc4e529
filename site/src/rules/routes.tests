// A search for a good way across a yard, by which other tests show that it can be won.
import ./helpers { Hop, make_hop }
import ./run { Run }
import ./yards { Yard }

pub fn best_run(yard: Yard, drop_seconds: F64) -> Run {
  best_ways(yard, drop_seconds).get(yard.far_pole) else panic("no way across was found")
}

// Works along the line, keeping the cheapest way found to each knot, and hopping on from there. A
// fallen garment costs as much as `drop_seconds` do.
fn best_ways(yard: Yard, drop_seconds: F64) -> Map<Int, Run> {
  var best = Map<Int, Run>()
  best[0] = Run(yard)
  for knot in 0..yard.far_pole {
    from = best.get(knot) else continue
    for tried in useful_waits(from).flat_map(wait => after_each_hop(from, wait)) {
      reached = if tried.ending == :reached_pole { yard.far_pole } else { nearest_knot(tried) }
      if best.get(reached) is some(known)
          and cost(known, drop_seconds) <= cost(tried, drop_seconds) {
        continue
      }

      best[reached] = tried
    }
  }

  best
}

// A peg that leans back can hold beside the far pole, and not have reached it yet.
fn nearest_knot(crossing: Run) -> Int {
  (crossing.hero.jaws.x / 40.0).round().to_int_clamped(0, crossing.yard.far_pole - 1)
}

fn useful_waits(crossing: Run) -> List<Int> {
  is_near_sheet = crossing.billows().any(sheet => 0.0 < sheet.left - crossing.hero.jaws.x < 200.0)
  if is_near_sheet { [0, 150, 300, 450, 600, 750] } else { [0] }
}

fn after_each_hop(crossing: Run, wait: Int) -> List<Run> {
  var tries = List<Run>()
  for lean in [15, 30, 45] {
    for squeeze in [30, 45, 60, 75, 90, 140] {
      var tried = crossing
      make_hop(edit tried, Hop { wait, lean, squeeze })

      // A drop only pays off in the hop after it, so the two are tried together.
      if coats_down(tried) > coats_down(crossing) {
        tries.extend(after_each_hop(tried, 0))
      } else {
        tries.push(tried)
      }
    }
  }

  tries
}

fn coats_down(crossing: Run) -> Int {
  crossing.wash.fallen().count(garment => garment.kind == :coat)
}

fn cost(crossing: Run, drop_seconds: F64) -> F64 {
  damage = F64(crossing.wash.fallen().size) + 0.2 * F64(crossing.knocks().size)
  crossing.seconds() + drop_seconds * damage
}
