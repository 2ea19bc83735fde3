// A mitten, stitch by stitch. Its fingertip is at the origin, and its rows go down from there.
import ../rules/mittens { Row, rows_each }

pub const row_height = 13.0
const stitches_across = 6

// The mitten's profile: a dome, a straight palm, and a narrower wrist.
fn half_width(y: F64) -> F64 {
  if y < 28.0 {
    return 29.0 * (1.0 - ((28.0 - max(y, 0.0)) / 29.5).pow(2.0)).sqrt()
  }

  29.0 - 6.0 * ((y - 68.0) / 22.0).clamp(0.0, 1.0)
}

fn point(x: F64, y: F64) -> Text { "{x.to_fixed(1)} {y.to_fixed(1)}" }

// The outline of the mitten between two heights.
fn band(top: F64, bottom: F64, samples: Size) -> Text {
  heights = List.filled_by(samples + 1, i => top + (bottom - top) * F64(i) / F64(samples))
  right = heights.map(y => point(half_width(y), y))
  left = heights.reversed().map(y => point(-half_width(y), y))
  "M{(right + left).join(" L")} Z"
}

// Half of a stitch. `from` and `to` run from -1 at the mitten's left edge to 1 at its right.
fn leaf(from: F64, to: F64, top: F64) -> Text {
  bottom = top + row_height
  (x1, y1) = (from * half_width(top), top - 1.5)
  (x2, y2) = (to * half_width(bottom), bottom + 2.5)
  (x, y) = ((x1 + x2) / 2.0, (y1 + y2) / 2.0)
  "M{point(x1, y1)} Q{point(x + 5.5, y)} {point(x2, y2)} Q{point(x - 5.5, y)} {point(x1, y1)}"
}

fn stitches(top: F64) -> Text {
  width = 2.0 / F64(stitches_across)
  var path = ""
  for i in 0..stitches_across {
    middle = -1.0 + width * (F64(i) + 0.5)
    for side in [-width, width] {
      path += leaf(middle + side * 0.44, middle + side * 0.04, top)
    }
  }

  path
}

fn top_of(position: Int) -> F64 { F64(position) * row_height }

const bands: List<Text> = List.filled_by(rows_each, i => band(top_of(i), top_of(i + 1), 4))
const courses: List<Text> = List.filled_by(rows_each, i => stitches(top_of(i)))

pub const whole_outline: Text = band(0.0, top_of(rows_each), 40)

pub fn height_of(rows: [Row]) -> F64 { top_of(rows.size) }

// `at_stake` are the rows that a choice would unravel.
pub view Knitted(rows: List<Row>, at_stake: List<Row> = []) {
  <g class="knitted">
    if rows.last() is some(cuff) {
      if rows.size < rows_each {
        <path
          class="loose-end wool-{cuff.color.name}"
          d="M-18 {height_of(rows)} c-2 9 -12 2 -13 9 s7 6 3 11"
        />
      }
    }
    // The thumb moves up as the mitten gets shorter, so that it's always still a mitten.
    thumb_at = min(rows.size - 1, 4)
    if rows.get(thumb_at) is some(row) {
      <g
        class="wool-{row.color.name}"
        transform="translate(19 {top_of(thumb_at) + if rows.size > 5 { 17.0 } else { 7.0 }}) rotate(40) scale({0.6 + 0.1 * F64(thumb_at)})"
      >
        <path class="stitches" d="M-9 0 V-28 a9 10 0 0 1 18 0 V0 Z"/>
        <path
          class="thumb-stitches"
          d="M0 -37 V0 M-9 -30 l4.5 8 4.5 -8 4.5 8 4.5 -8 M-9 -21 l4.5 8 4.5 -8 4.5 8 4.5 -8 M-9 -12 l4.5 8 4.5 -8 4.5 8 4.5 -8"
        />
      </g>
    }
    for position, row in rows key row {
      <g class="course wool-{row.color.name}" class.at-stake={at_stake.has(row)}>
        <path class="band" d={bands[position]}/>
        <path class="stitches" d={courses[position]}/>
      </g>
    }
  </g>
}
