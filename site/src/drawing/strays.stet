// The mittens, where they stand in the model.
import ../play
import ../rules/mittens { Mitten, Row, twin_name }
import ../rules/night { Night }
import ../rules/room { Place }
import ./knitting { Knitted }
import ./projection { Point, perch }

const mitten_scale = 0.6
const spacing = 39.0

// One of each pair is turned over, so that the two make a left and a right.
fn is_left_hand(night: Night, mitten: Mitten) -> Bool {
  match night.company_of(mitten) {
    :paired(other) => Int(mitten) < Int(other)
    :twinned => true
    :single => false
  }
}

// Those at one place stand in a line, with partners side by side. This gives their names.
fn line_at(night: Night, place: Place) -> List<Text> {
  var line = List<Text>()
  for mitten in Mitten.all.filter(it => night.place_of(it) == place) {
    if line.has(mitten.title) { continue }
    line.push(mitten.title)
    match night.company_of(mitten) {
      :paired(partner) => line.push(partner.title)
      :twinned => line.push(twin_name)
      :single => {}
    }
  }

  line
}

fn tag_width(name: Str) -> F64 { F64(name.size) * 8.0 + 12.0 }

// `tag` is where the mitten's name goes, measured from its own foot.
data Stance { foot: Point, tag: Point }

// The names are wider than the mittens, so they make a line of their own, above the tallest.
fn stance_in_line(night: Night, place: Place, name: Str) -> Stance {
  line = line_at(night, place)
  position = line.find(name) else panic("{name} isn't there")
  across = (F64(position) - F64(line.size - 1) / 2.0) * spacing
  widths = line.map(it => tag_width(it))
  tag_across = widths[..position].sum() + (widths[position] - widths.sum()) / 2.0
  var tallest = 0.0
  for mitten in Mitten.all.filter(it => line.has(it.title)) {
    tallest = max(tallest, knitting.height_of(night.wool.rows_of(mitten)) * mitten_scale)
  }

  Stance {
    foot: perch(place).moved(across, across * 0.1),
    tag: Point { x: tag_across - across, y: -tallest - 15.0 - across * 0.1 },
  }
}

fn stance_of(night: Night, mitten: Mitten) -> Stance {
  stance = stance_in_line(night, night.place_of(mitten), mitten.title)
  if not night.is_thrown_out(mitten) { return stance }
  Stance { ..stance, foot: projection.bin.moved(F64(Int(mitten) - 3) * 4.0, 6) }
}

pub view Strays() {
  for mitten in Mitten.all {
    <Standing
      id="stray-{mitten.name}"
      name={mitten.title}
      rows={play.tonight.wool.rows_of(mitten)}
      stance={stance_of(play.tonight, mitten)}
      class.picked={play.selected == mitten}
      class.left-hand={is_left_hand(play.tonight, mitten)}
      class.safe={not play.tonight.is_single(mitten)}
      class.binned={play.tonight.is_thrown_out(mitten)}
      role="presentation"
      on.click={play.pick(mitten)}
    />
  }
  if play.tonight.twinned() is some(mitten) {
    <Standing
      id="stray-twin"
      class="safe"
      name={twin_name}
      rows={play.tonight.twin}
      stance={stance_in_line(play.tonight, play.tonight.place_of(mitten), twin_name)}
    />
  }
}

view Standing(name: Str, rows: List<Row>, stance: Stance, ...g) {
  live height = knitting.height_of(rows) * mitten_scale

  <g class="stray" style.translate="{stance.foot.x}px {stance.foot.y}px" ...>
    <ellipse class="shadow" cx="6" cy="2" rx="21" ry="6"/>
    <g class="body">
      <g transform="translate(0 {-@height}) scale({mitten_scale})">
        <Knitted rows={rows} at_stake={play.at_stake}/>
      </g>
    </g>
    <g class="tag" transform="translate({stance.tag.text()})">
      <rect x={tag_width(name) / -2.0} y="-9" width={tag_width(name)} height="19"/>
      <text y="5.5">{name}</text>
    </g>
  </g>
}
