// The blank figure that every model has, for scale. It's never seen to move.
import ../rules/week { Hour, last_hour }
import ./projection { level, project }

// Its way runs down the corridor, turns in at the door, and ends beside the bin.
const corridor_x = 665.0
const doorway_y = 362.0
const bin_x = 505.0
const stride = 40.0

pub fn centimeters_to_go(hour: Hour) -> F64 { F64(last_hour - hour) * stride }

fn standing_at(hour: Hour) -> (F64, F64) {
  x = bin_x + centimeters_to_go(hour)
  (min(x, corridor_x), doorway_y - max(x - corridor_x, 0.0))
}

const silhouette =
  "M-5 -128 C-8 -124 -19 -125 -21 -115 L-25 -66 Q-22 -60 -19 -66 L-15 -102 L-14 -66"
    + " L-13 -5 L-18 0 H-4 L0 -62 L4 0 H18 L13 -5 L14 -66 L15 -102 L19 -66 Q22 -60 25 -66 L21 -115"
    + " C19 -125 8 -124 5 -128 C14 -136 12 -154 0 -154 C-12 -154 -14 -136 -5 -128 Z"

pub view Figure(hour: Hour) {
  <g id="figure" class="card-stock">
    (x, y) = standing_at(hour)
    <path class="door-swing" transform={level(0)} d="M{x} {y} V{doorway_y} H{bin_x} m0 -8 v16"/>
    // The key makes each hour's figure a new one, which fades in where it stands.
    <g class="cutout" key={hour} transform="translate({project(x, y, 0).text()})">
      <path class="shadow" d={silhouette} transform="matrix(1 0.2 -0.22 -0.2 0 0)"/>
      <ellipse class="front" rx="24" ry="9"/>
      <path class="recess" d={silhouette} transform="translate(2.5 -1.5) skewY(8)"/>
      <path class="top" d={silhouette} transform="skewY(8)"/>
      <text class="note" y="19">"{(centimeters_to_go(hour) / 100.0).to_fixed(1)} m"</text>
    </g>
  </g>
}

test "the figure is nearer the bin every hour" {
  hour = each(0..last_hour)
  (x, y) = standing_at(hour)
  (next_x, next_y) = standing_at(hour + 1)
  expect (next_x - bin_x).hypot(next_y - doorway_y) < (x - bin_x).hypot(y - doorway_y)
}
