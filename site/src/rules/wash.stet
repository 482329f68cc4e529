// The wash: which garments hang by which pegs, and where their weight pulls on the line.
import ./line { ticks_per_second }

// One peg holds a wet shirt or a pair of jeans for this long.
pub const slip_ticks = 2 * ticks_per_second

// The line is a row of evenly spaced knots, counted from the near pole. Pegs stand on knots.
pub type Knot = Int where 0 <= it <= 1000

// A garment's weight is its weight when wet. Its span is how many knots apart its two pegs are,
// and one that has no span hangs by a single peg.
pub table Kind | label: Str | grams: Int | span: Int {
  sock         | "sock"     | 80         | 0
  mitten       | "mitten"   | 100        | 0
  teddy        | "teddy"    | 400        | 0
  shorts       | "shorts"   | 240        | 2
  towel        | "towel"    | 700        | 2
  dress        | "dress"    | 560        | 2
  shirt        | "shirt"    | 1400       | 3
  jeans        | "jeans"    | 1300       | 2
  sheet        | "sheet"    | 500        | 5
  coat         | "coat"     | 3200       | 0
}

pub type Hold = two_pegs(Knot, Knot) | one_peg(Knot) | fallen

// `first_knot` is where the garment was pegged out, whatever has happened to it since.
// `strained_ticks` is how long it has strained at its last peg, or had when it fell.
pub type Garment {
  pub readonly kind: Kind,
  pub readonly first_knot: Knot,
  pub readonly hold: Hold,
  pub readonly strained_ticks: Int = 0,
}
  // Nothing strains until it has lost a peg, and nothing hangs on once its time is up.
  claim 0 <= @strained_ticks and if @hold is :two_pegs(_, _) { @strained_ticks == 0 }
  claim @hold == :fallen or @strained_ticks < slip_ticks

pub fn Garment.new(kind: Kind, knot: Knot) -> Garment {
  claim result.kind == kind and result.first_knot == knot and result.is_hanging()
  claim every peg: Knot {
    result.has_peg(peg) == (peg == knot or peg == knot + kind.span)
  }

  hold: Hold = if kind.span == 0 { :one_peg(knot) } else { :two_pegs(knot, knot + kind.span) }
  Garment { kind, first_knot: knot, hold }
}

pub fn Garment.is_hanging(self) -> Bool { @hold != :fallen }

pub fn Garment.is_straining(self) -> Bool {
  claim result == ((@kind == :shirt or @kind == :jeans) and @pegs().size == 1)

  @kind is :shirt | :jeans and @hold is :one_peg(_)
}

pub fn Garment.pegs(self) -> List<Knot> {
  // A garment hangs for exactly as long as it has a peg.
  claim result.is_empty() == not @is_hanging()
  claim every knot: Knot { result.has(knot) == @has_peg(knot) }

  match @hold {
    :two_pegs(left, right) => [left, right]
    :one_peg(only) => [only]
    :fallen => []
  }
}

pub spec fn Garment.has_peg(self, knot: Knot) -> Bool {
  match @hold {
    :two_pegs(left, right) => knot == left or knot == right
    :one_peg(only) => knot == only
    :fallen => false
  }
}

// This is the only way that a garment falls.
fn Garment.hold_without(self, gone: [Knot]) -> Hold {
  match @hold {
    :two_pegs(left, right) if gone.has(left) and gone.has(right) => :fallen
    :two_pegs(left, right) if gone.has(left) => :one_peg(right)
    :two_pegs(left, right) if gone.has(right) => :one_peg(left)
    :one_peg(only) if gone.has(only) => :fallen
    else => @hold
  }
}

fn Garment.is_due(self) -> Bool { @is_straining() and @strained_ticks + 1 == slip_ticks }

// A garment's pegs bear equal shares of its weight.
spec fn grams_on(garment: Garment, knot: Int) -> Int {
  pegs = garment.pegs()
  if pegs.is_empty() {
    0
  } else {
    pegs.count(peg => peg == knot) * garment.kind.grams / pegs.size
  }
}

pub type Wash { pub readonly garments: List<Garment> }

pub fn Wash.new(take garments: List<Garment>) -> Wash { Wash { garments } }

pub fn Wash.hanging(self) -> List<Garment> { @garments.filter(garment => garment.is_hanging()) }
pub fn Wash.fallen(self) -> List<Garment> { @garments.filter(garment => garment.hold == :fallen) }

pub proof fn hanging_and_fallen_add_up(wash: Wash) {
  claim wash.hanging().size + wash.fallen().size == wash.garments.size
}

// A peg stands on the line at this knot.
pub spec fn Wash.has_peg(self, knot: Knot) -> Bool {
  @garments.any(garment => garment.has_peg(knot))
}

// Neighbors can share a peg, which is listed once.
pub fn Wash.pegs(self) -> List<Knot> {
  claim every knot: Knot { result.has(knot) == @has_peg(knot) }
  claim every i, knot in result { not result[..i].has(knot) }

  var knots = List<Knot>()
  for garment in @garments {
    for knot in garment.pegs() {
      if not knots.has(knot) { knots.push(knot) }
    }
  }

  knots
}

// Takes away the peg at this knot.
pub fn Wash.knock(edit self, knot: Knot) {
  claim @garments.size == old @garments.size
  claim every i, before in old @garments {
    @garments[i].kind == before.kind
      and @garments[i].first_knot == before.first_knot
      and @garments[i].pegs() == before.pegs().filter(peg => peg != knot)
  }

  // Nothing falls while another peg holds it, and nothing that has fallen comes back.
  claim every i, before in old @garments {
    @garments[i].is_hanging() == before.pegs().any(peg => peg != knot)
  }

  @garments = @garments.map(garment => Garment { ..garment, hold: garment.hold_without([knot]) })
}

// The next tick is the 240th since a shirt or jeans was left straining at this peg.
pub spec fn Wash.is_giving_way(self, knot: Knot) -> Bool {
  @garments.any(
    garment => garment.is_straining() and garment.has_peg(knot) and garment.strained_ticks == 239
  )
}

// The pegs that give way in the next tick.
pub fn Wash.due_pegs(self) -> List<Knot> {
  claim every knot: Knot { result.has(knot) == @is_giving_way(knot) }

  var knots = List<Knot>()
  for garment in @garments {
    if garment.is_due() and garment.hold is :one_peg(knot) and not knots.has(knot) {
      knots.push(knot)
    }
  }

  knots
}

// A tick of the rain's clock passes. When a garment's time is up, its peg gives way. So the garment
// falls, and a neighbor that shares the peg loses it too.
pub fn Wash.strain(edit self) {
  claim @garments.size == old @garments.size
  claim every i, before in old @garments {
    @garments[i].kind == before.kind
      and @garments[i].first_knot == before.first_knot
      and @garments[i].strained_ticks
        == before.strained_ticks + if before.is_straining() { 1 } else { 0 }
  }

  claim every i, before in old @garments {
    every knot: Knot {
      @garments[i].has_peg(knot) == (before.has_peg(knot) and not (old self).is_giving_way(knot))
    }
  }

  due = @due_pegs()
  @garments = @garments.map(garment => Garment {
    ..garment,
    hold: garment.hold_without(due),
    strained_ticks: garment.strained_ticks + if garment.is_straining() { 1 } else { 0 },
  })
}

// The grams that hang from each knot of a line.
pub fn Wash.loads(self, knot_count: Size) -> List<Int> {
  claim result.size == knot_count
  claim every knot, grams in result { grams == @garments.sum(garment => grams_on(garment, knot)) }

  // The line bears all that's hanging, and not a gram of what has fallen.
  claim result.sum() == @hanging().sum(garment => garment.kind.grams)

  var loads = List.filled(knot_count, 0)
  for at, garment in @garments {
    invariant every knot, grams in loads {
      grams == @garments[..at].sum(done => grams_on(done, knot))
    }

    invariant loads.sum()
      == @garments[..at].filter(done => done.is_hanging()).sum(done => done.kind.grams)

    match garment.hold {
      :two_pegs(left, right) => {
        loads[left] += garment.kind.grams / 2
        loads[right] += garment.kind.grams / 2
      }
      :one_peg(only) => loads[only] += garment.kind.grams
      :fallen => {}
    }
  }

  loads
}
