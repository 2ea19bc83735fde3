// The yarn on the floor. Each unravelled row is one strand, which lies where it was dropped.
import math { pi, tau }
import ../rules/diary { Turn }
import ../rules/mittens { Row }
import ../rules/room { Place }
import ../rules/wool { Wool }
import ./projection { Point, line_through, perch, project }

const samples = 90

// This is as long as a mitten takes to cross, so that the yarn comes out just behind it.
const paying_out_ms = 1200

data Strand { key row: Row, path: Text, delay_ms: Int, duration_ms: Int }

// A clear patch of floor near each place, where a stripe that's given up there falls.
table heap(place: Place) -> Point {
  :pegs    => project(62, 200, 0)
  :sill    => project(60, 60, 0)
  :cubbies => project(470, 88, 0)
  :bench   => project(185, 275, 0)
  :stool   => project(440, 235, 0)
  :trunk   => project(545, 292, 0)
  :boots   => project(190, 325, 0)
  :basket  => project(268, 372, 0)
}

// In both of these, `share` is how far along the yarn the point is, and `seed` varies its shape.
// Yarn that has been knitted keeps its crimp, and a crossing sags a little in the middle.
fn along_trail(from: Point, to: Point, share: F64, seed: F64) -> Point {
  slack = (share * pi).sin()
  turn = share * from.distance(to) / 3.6 + seed
  sag = slack * (8.0 + 7.0 * (seed * 2.4).sin() + 4.0 * (share * 9.0 + seed).sin())
  from.toward(to, share).moved(2.4 * turn.cos() + sag * 0.5, 2.4 * turn.sin() + sag)
}

fn along_coil(middle: Point, share: F64, seed: F64) -> Point {
  turn = share * 5.0 * tau + seed
  radius = 13.0 + 5.0 * (turn * 0.37).sin()
  middle.moved(
    (share - 0.5) * 36.0 + 9.0 * (seed * 2.4).cos() + radius * turn.cos(),
    7.0 * (seed * 2.4 + share * 4.0).sin() + radius * turn.sin() * 0.55,
  )
}

fn along_yarn(turn: Turn, share: F64) -> Point {
  mitten = turn.choice.payer() else panic("nobody unravelled")
  place = turn.before.place_of(mitten)
  seed = F64(turn.before.hour)
  match turn.choice {
    :cross(_, to) => along_trail(perch(place), perch(to), share, seed)
    else => along_coil(heap(place), share, seed)
  }
}

// The rows share the yarn's length equally, and the one nearest the cuff comes out first.
fn strands_of(turn: Turn) -> List<Strand> {
  rows = turn.before.cost(turn.choice).rows.reversed()
  var strands = List<Strand>()
  for i, row in rows {
    points = List.filled_by(
      samples + 1,
      step => along_yarn(turn, (F64(i) + F64(step) / F64(samples)) / F64(rows.size)),
    )
    duration_ms = paying_out_ms / rows.size
    strands.push(Strand { row, path: line_through(points), delay_ms: i * duration_ms, duration_ms })
  }

  strands
}

pub view Yarn(turns: List<Turn>, wool: Wool) {
  for strand in turns.flat_map(strands_of) {
    if wool.where_is(strand.row) != :on_floor { continue }
    <path
      class="strand wool-{strand.row.color.name}"
      d={strand.path}
      pathLength="1"
      style.animation-delay="{strand.delay_ms}ms"
      style.animation-duration="{strand.duration_ms}ms"
    />
  }
}
