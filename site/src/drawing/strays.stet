// The mittens, where they stand in the model.
import ../play
import ../rules/mittens { Mitten, Row }
import ../rules/night { Night }
import ./knitting { Knitted }
import ./projection { Point, perch }

const mitten_scale = 0.6
const spacing = 39.0

// One of each pair is turned over, so that the two make a left and a right.
fn is_left_hand(night: Night, mitten: Mitten) -> Bool {
  match night.company_of(mitten) {
    :paired(other) => Int(mitten) < Int(other)
    :twinned => true
    :single => false
  }
}

// Those at one place stand in a line, with partners side by side. The twin's gap is a none.
fn line_beside(night: Night, mitten: Mitten) -> List<Mitten?> {
  var line = List<Mitten?>()
  for other in Mitten.all.filter(it => night.place_of(it) == night.place_of(mitten)) {
    if line.has(other) { continue }
    line.push(other)
    match night.company_of(other) {
      :paired(partner) => line.push(partner)
      :twinned => line.push(none)
      :single => {}
    }
  }

  line
}

// Every other name is raised, so that neighbors' names don't overlap.
data Stance { at: Point, is_name_raised: Bool }

fn stance_of(night: Night, mitten: Mitten) -> Stance {
  if night.is_thrown_out(mitten) {
    return Stance { at: projection.bin.moved(F64(Int(mitten) - 3) * 4.0, 6), is_name_raised: false }
  }

  line = line_beside(night, mitten)
  position = line.find(mitten) else panic("a mitten is at its own place")
  offset = (F64(position) - F64(line.size - 1) / 2.0) * spacing
  Stance {
    at: perch(night.place_of(mitten)).moved(offset, offset * 0.2),
    is_name_raised: position % 2 == 0 and line.size > 1,
  }
}

pub view Strays() {
  for mitten in Mitten.all {
    <Standing
      id="stray-{mitten.name}"
      name={mitten.title}
      rows={play.tonight.wool.rows_of(mitten)}
      stance={stance_of(play.tonight, mitten)}
      class.picked={play.selected == mitten}
      class.left-hand={is_left_hand(play.tonight, mitten)}
      class.safe={not play.tonight.is_single(mitten)}
      class.binned={play.tonight.is_thrown_out(mitten)}
      on.click={play.pick(mitten)}
    />
  }
  if play.tonight.twinned() is some(mitten) {
    beside = stance_of(play.tonight, mitten)
    <Standing
      id="stray-twin"
      class="safe"
      name={mittens.twin_name}
      rows={play.tonight.twin}
      stance={Stance {
        at: beside.at.moved(spacing, spacing * 0.2),
        is_name_raised: not beside.is_name_raised,
      }}
    />
  }
}

view Standing(name: Str, rows: List<Row>, stance: Stance, ...g) {
  live height = knitting.height_of(rows) * mitten_scale
  live tag_width = name.size * 8 + 12

  <g class="stray" style.translate="{stance.at.x}px {stance.at.y}px" ...>
    <ellipse class="shadow" cx="6" cy="2" rx="21" ry="6"/>
    <g class="body">
      <g transform="translate(0 {-@height}) scale({mitten_scale})">
        <Knitted rows={rows} at_stake={play.at_stake}/>
      </g>
    </g>
    <g
      class="tag"
      transform="translate(0 {-@height - if stance.is_name_raised { 26.0 } else { 13.0 }})"
    >
      <rect x={-@tag_width / 2} y="-9" width={@tag_width} height="19"/>
      <text y="5.5">{name}</text>
    </g>
  </g>
}
