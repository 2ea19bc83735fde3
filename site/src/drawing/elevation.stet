// A side elevation: what a mitten has left, measured against the outline of what it was.
import ../rules/mittens { Row }
import ./knitting { Knitted, row_height }

pub view Elevation(rows: List<Row>, at_stake: List<Row> = [], pinned: List<Row> = []) {
  live height = knitting.height_of(rows)

  <svg viewBox="-54 -6 116 116" aria-hidden="true">
    <path class="as-knitted" d={knitting.whole_outline}/>
    <Knitted rows={rows} at_stake={at_stake}/>
    // The initials let someone who can't tell the colors apart compare two patterns.
    for position, row in rows key row {
      <text class="initial" x="-41" y={(F64(position) + 0.8) * row_height}>
        {row.color.name.first_bytes(1).upper_ascii()}
      </text>
      if pinned.has(row) {
        <g class="pin" transform="translate(0 {(F64(position) + 0.55) * row_height})">
          <path d="M-14 -1.8 H12 L21 0 L12 1.8 H-14 Z"/>
          <circle cx="-14" r="5"/>
        </g>
      }
    }
    if not rows.is_empty() {
      <path
        class="measure"
        d="M52 -3 V{@height + 3.0} M16 0 H56 M32 {@height} H56 M49 3 l6 -6 M49 {@height + 3.0} l6 -6"
      />
      <text class="row-count" x="52" y={min(@height / 2.0 + 4.0, 24.0)}>"{rows.size}"</text>
    }
  </svg>
}
