// The mittens, where they stand in the model.
import ../play
import ../rules/mittens { Mitten, Row, twin_name }
import ../rules/night { Night }
import ../rules/room { Place }
import ./crossings
import ./knitting { Knitted }
import ./lettering { Patch, enlargement }
import ./projection { Point, perch }

const mitten_scale = 0.6
const spacing = 39.0
const tag_height = 19.0

// One of each pair is turned over, so that the two make a left and a right.
fn is_left_hand(night: Night, mitten: Mitten) -> Bool {
  match night.company_of(mitten) {
    :paired(other) => Int(mitten) < Int(other)
    :twinned => true
    :single => false
  }
}

// Those at one place stand in a line, with partners side by side. This gives their names.
fn line_at(night: Night, place: Place) -> List<Text> {
  var line = List<Text>()
  for mitten in Mitten.all.filter(it => night.place_of(it) == place) {
    if line.has(mitten.title) { continue }
    line.push(mitten.title)
    match night.company_of(mitten) {
      :paired(partner) => line.push(partner.title)
      :twinned => line.push(twin_name)
      :single => {}
    }
  }

  line
}

fn tag_width(name: Str) -> F64 { F64(name.size) * 8.0 + 12.0 }

// `tag` is where the mitten's name goes, measured from its own foot.
data Stance { foot: Point, tag: Point }

// The names are wider than the mittens, so they make a line of their own, above the tallest.
fn stance_in_line(night: Night, place: Place, name: Str) -> Stance {
  line = line_at(night, place)
  position = line.find(name) else panic("{name} isn't there")
  across = (F64(position) - F64(line.size - 1) / 2.0) * spacing
  widths = line.map(it => tag_width(it))
  tag_across = widths[..position].sum() + (widths[position] - widths.sum()) / 2.0
  var tallest = 0.0
  for mitten in Mitten.all.filter(it => line.has(it.title)) {
    tallest = max(tallest, knitting.height_of(night.wool.rows_of(mitten)) * mitten_scale)
  }

  Stance {
    foot: perch(place).moved(across, across * 0.1),
    tag: Point { x: tag_across - across, y: -tallest - 15.0 - across * 0.1 },
  }
}

fn stance_of(night: Night, mitten: Mitten) -> Stance {
  stance = stance_in_line(night, night.place_of(mitten), mitten.title)
  if not night.is_thrown_out(mitten) { return stance }
  Stance { ..stance, foot: projection.bin.moved(F64(Int(mitten) - 3) * 4.0, 6) }
}

fn body_at(foot: Point, rows: [Row]) -> Patch {
  height = knitting.height_of(rows) * mitten_scale
  Patch { middle: foot.moved(0, -height / 2.0), width: spacing, height }
}

fn bodies_in(night: Night) -> Map<Text, Patch> {
  var bodies: Map<Text, Patch> = Map.of(
    Mitten.all,
    it => ("{it.title}", body_at(stance_of(night, it).foot, night.wool.rows_of(it))),
  )
  if night.twinned() is some(mitten) {
    foot = stance_in_line(night, night.place_of(mitten), twin_name).foot
    bodies[twin_name] = body_at(foot, night.twin)
  }

  bodies
}

// The model's caption lies over this corner.
const caption = Patch { middle: Point { x: 470.0, y: -155.0 }, width: 580.0, height: 90.0 }

// Where each name goes on a phone. It covers no mitten, no line's number and no other name.
fn large_tags(night: Night) -> Map<Text, Patch> {
  bodies = bodies_in(night)
  var taken = crossings.large_labels + bodies.values() + [caption, crossings.radiator_label]
  var tags = Map<Text, Patch>()
  for name, body in bodies {
    // The extra leaves a little space round it.
    (width, height) = ((tag_width(name) + 2.0) * enlargement, (tag_height + 2.0) * enlargement)
    tags[name] = lettering.room_beside(body, width, height, taken)
    taken.push(tags[name])
  }

  tags
}

pub view Strays() {
  live tags = large_tags(play.tonight)

  for mitten in Mitten.all {
    <ModelMitten
      id="stray-{mitten.name}"
      name={mitten.title}
      rows={play.tonight.wool.rows_of(mitten)}
      stance={stance_of(play.tonight, mitten)}
      large_tag={@tags[mitten.title].middle}
      class.picked={play.selected == mitten}
      class.left-hand={is_left_hand(play.tonight, mitten)}
      class.safe={not play.tonight.is_single(mitten)}
      class.binned={play.tonight.is_thrown_out(mitten)}
      role="presentation"
      on.click={play.pick(mitten)}
    />
  }
  if play.tonight.twinned() is some(mitten) {
    <ModelMitten
      id="stray-twin"
      class="safe"
      name={twin_name}
      rows={play.tonight.twin}
      stance={stance_in_line(play.tonight, play.tonight.place_of(mitten), twin_name)}
      large_tag={@tags[twin_name].middle}
    />
  }
}

view ModelMitten(name: Str, rows: List<Row>, stance: Stance, large_tag: Point, ...g) {
  live height = knitting.height_of(rows) * mitten_scale
  live aside = large_tag.moved(-stance.foot.x, -stance.foot.y)

  <g class="stray" style.translate="{stance.foot.x}px {stance.foot.y}px" ...>
    <ellipse class="shadow" cx="6" cy="2" rx="21" ry="6"/>
    <path class="leader" d="M0 {-@height / 2.0} L{@aside.text()}"/>
    <g class="body">
      <g transform="translate(0 {-@height}) scale({mitten_scale})">
        <Knitted rows={rows} at_stake={play.at_stake}/>
      </g>
    </g>
    <g
      class="tag"
      style.--above="{stance.tag.x}px {stance.tag.y}px"
      style.--aside="{@aside.x}px {@aside.y}px"
    >
      <rect x={tag_width(name) / -2.0} y="-9" width={tag_width(name)} height={tag_height}/>
      <text y="5.5">{name}</text>
    </g>
  </g>
}
