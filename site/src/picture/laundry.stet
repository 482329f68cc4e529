// The wash on the line and in the grass, and the pegs that hold it.
import ../rules/billow { Billow }
import ../rules/line { Line, grass_height, knot_x }
import ../rules/plane { Point, point }
import ../rules/run { Happening, Run }
import ../rules/wash { Hold, Kind }
import ./clothes { Clothing, Twist }
import ./pose { pose_of, slip }
import ./svg { pair, placed }

pub view Laundry(crossing: Run) {
  for i, garment in crossing.wash.garments key i {
    if garment.is_straining() { <Strain crossing={crossing} index={i}/> }
    <g
      class="garment"
      class.fallen={not garment.is_hanging()}
      data-index={i}
      transform={pose_of(crossing, i).transform()}
    >
      <Clothing kind={garment.kind} index={i}/>
      if garment.is_hanging() { <Drips kind={garment.kind}/> }
    </g>
  }
  for i, cloth in sails(crossing) key i {
    <Sail cloth={cloth}/>
  }
}

// The cloth that a slipping garment has pulled through its last peg. The red marks are a warning,
// so they go once the rain's clock has stopped.
view Strain(crossing: Run, index: Int) {
  garment = crossing.wash.garments[index]
  :one_peg(knot) = garment.hold else return

  <g class="strain" transform={placed(crossing.line.knot_place(knot))}>
    <Twist kind={garment.kind} index={index} length={slip(garment)}/>
    if crossing.ending is none {
      <path class="creak" d="M-16 -24 l-14 -14 M-19 -11 l-19 -5 M16 -24 l14 -14 M19 -11 l19 -5"/>
    }
  </g>
}

// Drips show which garments are the heavy ones.
table drips(kind: Kind) -> Str? {
  :shirt => "M30 134 v5 M92 146 v5"
  :jeans => "M8 166 v5 M72 180 v5"
  :coat  => "M-34 178 v6 M2 196 v6 M36 184 v6 M-54 128 v6 M54 140 v6"
  else   => none
}

view Drips(kind: Kind) {
  if drips(kind) is some(drops) { <path class="drips" d={drops}/> }
}

// The half of a sheet that the wind holds up. It fills the box that the hero bounces off.
data Cloth { box: Billow, hold: Hold, rope: Line, seconds: F64 }

fn sails(crossing: Run) -> List<Cloth> {
  sheets = crossing.wash.hanging().filter(garment => garment.kind == :sheet)
  boxes = crossing.billows()
  List.filled_by(boxes.size, i => {
    Cloth { box: boxes[i], hold: sheets[i].hold, rope: crossing.line, seconds: crossing.seconds() }
  })
}

view Sail(cloth: Cloth) {
  <g class="sail">
    <path class="linen" d={cloth.band(0.0, 1.0)}/>
    <path class="stripe" d={cloth.band(0.8, 0.87)}/>
    <path class="stripe" d={cloth.band(0.9, 0.925)}/>
    for i, across in [0.14, 0.48, 0.84] key i {
      fold = [0.06, 0.35, 0.7].map(up => pair(cloth.at(across, up)))
      <path class="fold" d="M{fold[0]} Q{fold[1]} {fold[2]}"/>
    }
  </g>
}

// A corner that has lost its peg flaps clear of the line, but never leaves room for the hero.
fn Cloth.foot(self, x: F64) -> F64 {
  level = @rope.height_at(x)
  :one_peg(knot) = @hold else return level
  looseness = (x - knot_x(knot)).abs() / (@box.right - @box.left)
  flap = 1.0 + 0.3 * (looseness * 7.0 - @seconds * 11.0).sin()
  level - looseness * flap * min(0.4 * (level - @box.top), 45.0)
}

// A point on the rippling cloth. `across` and `up` go from 0 to 1.
fn Cloth.at(self, across: F64, up: F64) -> Point {
  x = @box.left + (@box.right - @box.left) * across
  foot = @foot(x)
  belly =
    (foot - @box.top) * (0.07 * (up * 3.0).sin() + 0.035 * up * (up * 6.0 - @seconds * 8.0).sin())
  ripple = 9.0 * up * (across * 9.0 - @seconds * 7.0).sin()
  point(x + belly, foot + (@box.top - foot) * up + ripple)
}

// The outline of the cloth between two heights.
fn Cloth.band(self, low: F64, high: F64) -> Text {
  corners = [point(0.0, low), point(0.0, high), point(1.0, high), point(1.0, low)]
  outline =
    List.filled_by(48, i => corners[i / 12].mix(corners[(i / 12 + 1) % 4], F64(i % 12) / 12.0))
  "M{outline.map(spot => pair(@at(spot.x, spot.y))).join(" ")}Z"
}

pub view Pegs(crossing: Run) {
  for knot in crossing.wash.pegs() {
    place = crossing.line.knot_place(knot)
    <g class="pegged" transform={placed(place, angle: crossing.line.tilt_at(place.x))}><Peg/></g>
  }
  for i, loss in crossing.lost_pegs() key i {
    <g class="loose" transform={tumbling(loss, crossing.age_of(loss))}><Peg/></g>
  }
}

// A lost peg pops up, spins, and ends flat in the grass.
fn tumbling(loss: Happening, age: F64) -> Text {
  progress = min(age / 1.3, 1.0)
  landing = point(loss.place.x - 70.0, grass_height + 22.0)
  arc = point(0.0, -1300.0 * progress * (1.0 - progress))
  placed(loss.place.mix(landing, progress) + arc, angle: -14.0 * progress)
}

view Peg() {
  <path class="peg" d="M-4 9 L-5 -10 L-8 -29 H-3 L0 -13 L3 -29 H8 L5 -10 L4 9 Z"/>
  <circle class="spring" cy="-10" r="2.8"/>
}
