// Each kind of garment, drawn with its first peg at the origin and its top edge along the x axis.
import ../rules/wash { Kind }

// The cloth is the outline, the trim is filled in a second color, and the seams are thin lines.
data Pattern { cloth: Text, trim: Text, seams: Text }

fn pattern(kind: Kind) -> Pattern {
  match kind {
    :sock => Pattern {
      cloth: "M-12 0 H12 V40 L30 52 Q38 62 28 69 Q22 72 14 67 L-8 54 Q-13 50 -12 42 Z",
      trim: "M-12 7 H12 V14 H-12 Z M-12 21 H12 V28 H-12 Z",
      seams: "M-12 40 Q0 42 -2 57 M25 49 Q16 54 16 68",
    }
    :mitten => Pattern {
      cloth: "M-12 0 H12 V16 Q30 22 28 34 Q24 41 16 32 Q20 62 0 62 Q-22 62 -12 16 Z",
      trim: "M-12 0 H12 V15 H-12 Z M0 32 l7 8 l-7 8 l-7 -8 Z",
      seams: "M-6 2 V13 M6 2 V13",
    }
    :teddy => Pattern {
      cloth: "M-7 15 A9 9 0 1 1 8 7 Q17 4 25 10 A9 9 0 1 1 35 22 Q37 36 26 43 L41 54 Q44 66 32 63"
        + " L27 60 L33 86 Q28 98 17 90 L10 78 L0 90 Q-13 94 -14 83 L-7 57 L-15 61 Q-27 58 -21 49"
        + " L-2 39 Q-12 28 -7 15 Z",
      trim: "M5 32 a8 6 0 1 0 16 0 a8 6 0 1 0 -16 0 M1 60 a9 11 0 1 0 18 0 a9 11 0 1 0 -18 0",
      seams: "M2 21 q3 3 6 0 M19 23 q3 3 6 0 M11 30 h4 l-2 3 Z",
    }
    :shorts => Pattern {
      cloth: "M-5 0 H85 L95 66 L50 72 L40 38 L30 72 L-15 66 Z",
      trim: "M-5 0 H85 L86 11 H-6 Z M-14 58 L32 64 L30 72 L-15 66 Z M94 58 L48 64 L50 72 L95 66 Z",
      seams: "M40 11 V38 M14 11 Q12 28 -9 30 M66 11 Q68 28 89 30",
    }
    :towel => Pattern {
      cloth: "M-8 0 H88 Q85 60 90 124 Q40 130 -10 124 Q-5 60 -8 0 Z",
      trim: "M-8 90 H88 V103 H-8 Z M-9 109 H89 V114 H-9 Z M-7 16 H87 V22 H-7 Z",
      seams: "M4 6 Q16 40 12 76 M76 6 Q66 34 68 60",
    }
    :dress => Pattern {
      cloth: "M-5 0 H12 Q40 34 68 0 H85 Q74 26 66 54 L104 142 Q40 162 -24 142 L14 54 Q6 26 -5 0 Z",
      trim: "M13 50 H67 L69 61 H11 Z M-19 130 Q40 150 99 130 L104 142 Q40 162 -24 142 Z",
      seams: "M24 64 L8 128 M40 64 V132 M56 64 L72 128",
    }
    :shirt => Pattern {
      cloth: "M-4 0 H124 L148 74 L126 82 L108 38 L110 124 Q60 138 10 124 L12 38 L-6 82 L-28 74 Z",
      trim: "M36 0 H84 L76 26 L60 13 L44 26 Z M-25 64 L-2 72 L-6 82 L-28 74 Z"
        + " M145 64 L122 72 L126 82 L148 74 Z",
      seams: "M60 13 V130 M46 0 L60 13 L74 0 M76 42 H98 V60 L87 65 L76 60 Z M54 40 v1 m0 24 v1 m0 24 v1",
    }
    :jeans => Pattern {
      cloth: "M-4 0 H84 L90 158 H52 L40 52 L28 158 H-10 Z",
      trim: "M-10 146 H29 L28 160 H-10 Z M51 146 H90 V160 H52 Z",
      seams: "M-4 12 H84 M40 12 V52 M18 12 Q16 32 -5 34 M62 12 Q64 32 85 34 M60 86 h18 v20 h-18 Z",
    }
    :sheet => Pattern {
      cloth: "M-20 0 H220 Q216 90 224 166 Q164 180 100 168 T-24 170 Q-16 90 -20 0 Z",
      trim: "M-21 128 H221 L222 142 H-22 Z M-22 148 H222 V153 H-22 Z",
      seams: "M6 8 Q26 60 18 116 M194 8 Q176 60 184 110 M100 30 Q106 70 98 104",
    }
    :coat => Pattern {
      cloth: "M-10 0 H10 L42 20 Q58 60 62 116 L44 119 L38 76 L50 168 Q0 180 -50 168 L-38 76"
        + " L-44 119 L-62 116 Q-58 60 -42 20 Z",
      trim: "M-10 0 L0 52 L-28 24 Z M10 0 L0 52 L28 24 Z M-39 88 H39 L41 100 H-41 Z",
      seams: "M0 52 V174 M-38 76 L-34 44 M38 76 L34 44 M-34 122 h20 M14 122 h20 M-9 66 v1 M9 66 v1",
    }
  }
}

// Neighbors in the wash get different dyes.
pub view Clothing(kind: Kind, index: Int) {
  live cut = pattern(kind)

  <g class="clothing dye-{index % 5} {kind.name}">
    <path class="cloth" d={@cut.cloth}/>
    <path class="trim" d={@cut.trim}/>
    <path class="seams" d={@cut.seams}/>
    <path class="hem" d={@cut.cloth}/>
  </g>
}

// A corner that's drawn out to this length below its peg. Its wide end goes behind the garment.
pub view Twist(kind: Kind, index: Int, length: F64) {
  outline = "M-3 0 H3 Q1 {length} 12 {length + 22.0} H-12 Q-1 {length} -3 0 Z"

  <g class="clothing dye-{index % 5} {kind.name}">
    <path class="cloth" d={outline}/>
    <path class="hem" d={outline}/>
  </g>
}
