// Everything behind the line. None of it takes part in the game.
import random
import ../rules/line { grass_height }

// The scenery runs well past both poles of the longest yard.
const left_edge = -2400.0
const breadth = 8400.0
const horizon = grass_height - 44.0

// `size` is near 1, and `look` chooses among three colorings.
data Spot { x: F64, size: F64, look: Int }

// Places along the yard, about `gap` apart. They're the same on every visit.
fn scattered(gap: F64) -> List<Spot> {
  var rng = random.new(gap.to_int_clamped())
  var spots = List<Spot>()
  for i in 0..(breadth / gap).to_int_clamped() {
    x = left_edge + gap * (F64(i) + 0.45 * rng.float())
    spots.push(Spot { x: x.round(), size: (0.8 + 0.4 * rng.float()).round_to(2), look: i % 3 })
  }

  spots
}

const clouds = scattered(560.0)
const houses = scattered(430.0)
const trees = scattered(690.0)
const shrubs = scattered(370.0)
const tufts = scattered(47.0)

const hills = "M{left_edge} 0 v-190" + " q350 -130 700 0 t700 0".repeat(6) + " V0 Z"
const pickets = "M{left_edge} 0" + " v-78 l13 -13 l13 13 v78 z m35 0".repeat(240)

// The far layers slide along with the camera, so they seem to pass more slowly.
pub view Scenery(camera_x: F64) {
  <g transform="translate({camera_x * 0.8} 0)"><Clouds/></g>
  <path class="hills" d={hills} transform="translate({camera_x * 0.65} {horizon})"/>
  <g transform="translate({camera_x * 0.45} {horizon})"><Street/></g>
  <g transform="translate({camera_x * 0.12} {horizon})"><Border/></g>
  <Lawn/>
}

view Clouds() {
  for i, spot in clouds key i {
    <path
      class="cloud"
      transform="translate({spot.x} {[-110.0, -520.0, -10.0][spot.look]}) scale({spot.size})"
      d="M0 0 a30 30 0 0 1 22 -52 a52 52 0 0 1 96 -26 a40 40 0 0 1 66 26 a27 27 0 0 1 14 52 Z"
    />
  }
}

view Street() {
  for i, spot in trees key i {
    <g transform="translate({spot.x} 0) scale({spot.size})">
      <path class="trunk" d="M-9 0 V-130 H9 V0 Z"/>
      <path
        class="leaves"
        d="M-56 -96 a44 44 0 0 1 -18 -80 a52 52 0 0 1 70 -62 a50 50 0 0 1 76 56 a46 46 0 0 1 -14 86 Z"
      />
    </g>
  }
  for i, spot in houses key i {
    <g class="look-{spot.look}" transform="translate({spot.x} 0) scale({spot.size})">
      <path class="wall" d="M0 0 V-150 H140 V-232 H164 V-150 H200 V0 Z"/>
      <path class="roof" d="M-12 -148 L34 -208 H166 L212 -148 Z M136 -240 h32 v9 h-32 Z"/>
      <path class="windows" d="M26 -130 h30 v36 h-30 Z m59 0 h30 v36 h-30 Z m59 0 h30 v36 h-30 Z"/>
    </g>
  }
}

view Border() {
  <path class="rails" d="M{left_edge} -60 h{breadth} M{left_edge} -22 h{breadth}"/>
  <path class="pickets" d={pickets}/>
  for i, spot in shrubs key i {
    <g class="look-{spot.look}" transform="translate({spot.x} 2) scale({spot.size})">
      <path class="shrub" d="M0 0 a26 26 0 0 1 18 -38 a34 34 0 0 1 62 -6 a28 28 0 0 1 30 44 Z"/>
      <path class="blooms" d="M16 -16 h0 M38 -44 h0 M54 -20 h0 M68 -46 h0 M92 -22 h0"/>
    </g>
  }
}

view Lawn() {
  <rect
    class="lawn"
    x={left_edge - breadth}
    y={horizon}
    width={3.0 * breadth}
    height={2.0 * breadth}
  />
  <path class="verge" d="M{left_edge} {horizon + 7.0} h{breadth}"/>
  <path class="tufts" d={strewn(" l-6 -12 m6 12 v-16 m0 16 l7 -12", 1)}/>
  <path class="daisies" d={strewn(" m20 9 h0", 4)}/>
  <path class="daisies hearts" d={strewn(" m20 9 h0", 4)}/>
}

// A path that repeats a mark over the lawn, at one in `step` of its tufts.
fn strewn(mark: Str, step: Int) -> Text {
  var path = ""
  for i in 0..tufts.size by step {
    depth = (tufts[i].size - 0.8) * [170.0, 900.0, 2600.0][tufts[i].look]
    path.add("M{tufts[i].x} {(horizon + 36.0 + depth).round()}{mark}")
  }

  path
}
