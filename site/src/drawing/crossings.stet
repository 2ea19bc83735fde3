// The crossings, drawn as dimension lines that are measured in rows.
import ../play
import ../rules/night { Choice }
import ../rules/room { Crossing, Place }
import ../rules/week
import ./lettering { Patch }
import ./projection { Point, line_through, perch, project }

// The choice that would take the picked mitten along this crossing, if it can go.
fn choice_for(crossing: Crossing) -> Choice? {
  mitten = try play.selected
  choice = Choice.cross(mitten, try crossing.other_end(play.tonight.place_of(mitten)))
  if play.is_allowed(choice) { choice } else { none }
}

pub view CrossingLines() {
  for i, crossing in room.crossings key i {
    <path
      class="line"
      class.open={choice_for(crossing) is not none}
      class.considered={choice_for(crossing) is some(choice) and play.considered == choice}
      d={line_through([perch(crossing.from), perch(crossing.to)])}
    />
  }
  for place in Place.all {
    <path class="tick" d="M{perch(place).text()} m-4 4 l8 -8 m-8 0 l8 8"/>
  }
}

pub const radiator_label = Patch { middle: project(345, 27, 54), width: 136.0, height: 30.0 }

pub view PlaceNames() {
  for place in Place.all {
    <text class="place" transform="translate({perch(place).moved(0, 24).text()})">
      {place.title.replace("the ", "")}
    </text>
  }
  <text class="place" transform="translate({projection.bin.moved(0, 34).text()})">"bin"</text>
  <g id="radiator-label" transform="translate({radiator_label.middle.text()}) skewY(11.9)">
    <rect x="-68" y="-12" width="136" height="17"/>
    <text class="note" y="1">
      if play.tonight.is_radiator_hot() {
        "hot until {week.clock_time(play.tonight.day.cools_at)}"
      } else {
        "cold"
      }
    </text>
  </g>
}

pub view CrossingLengths() {
  for i, crossing in room.crossings key i { <Length crossing={crossing}/> }
}

// The choices panel has a button for each of these, so they're only for the pointer.
view Length(crossing: Crossing) {
  live choice = choice_for(crossing)
  live scorches = crossing.is_over_radiator and play.tonight.is_radiator_hot()
  live radius = if @choice is none { 10 } else { 15 }

  <g
    id="from-{crossing.from.name}-to-{crossing.to.name}"
    class="length"
    role="presentation"
    class.open={@choice is not none}
    transform="translate({label_point(crossing).text()})"
    on.click={if @choice is some(choice) { play.propose(choice) }}
    on.pointerenter={play.glimpse(@choice)}
    on.pointerleave={play.glimpse(none)}
  >
    <ellipse rx={if @scorches { @radius + 8 } else { @radius }} ry={@radius}/>
    <text y="4.5">
      "{crossing.rows}" if @scorches { "+1" }
    </text>
  </g>
}

fn label_point(crossing: Crossing) -> Point {
  perch(crossing.from).toward(perch(crossing.to), label_share(crossing))
}

// The most that each number takes up on a phone, as crossings.css draws it.
pub const large_labels: List<Patch> = room.crossings.map(it => Patch {
  middle: label_point(it),
  width: if it.is_over_radiator { 72.0 } else { 48.0 },
  height: 48.0,
})

// A label is halfway along its line, unless a mitten would be standing in front of it there.
fn label_share(crossing: Crossing) -> F64 {
  match (crossing.from, crossing.to) {
    (:trunk, :cubbies) | (:boots, :pegs) | (:bench, :sill) | (:basket, :stool) => 0.62
    (:sill, :stool) | (:bench, :basket) => 0.36
    else => 0.5
  }
}
