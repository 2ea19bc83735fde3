// The model is measured in centimeters: x along the back wall, y toward the viewer, and z upward.
import ../rules/room { Place }

// A point on the drawing.
pub data Point { x: F64, y: F64 }

pub fn Point.text(self) -> Text { "{@x.to_fixed(1)} {@y.to_fixed(1)}" }
pub fn Point.moved(self, right: F64, down: F64) -> Point { Point { x: @x + right, y: @y + down } }
pub fn Point.distance(self, other: Point) -> F64 { (other.x - @x).hypot(other.y - @y) }

pub fn Point.toward(self, other: Point, share: F64) -> Point {
  @moved((other.x - @x) * share, (other.y - @y) * share)
}

// Where a centimeter along each axis goes on the drawing.
const along = Point { x: 0.95, y: 0.2 }
const nearer = Point { x: -0.5, y: 0.62 }
const upward = Point { x: 0.0, y: -0.9 }

pub fn project(x: F64, y: F64, z: F64) -> Point {
  Point { x: x * along.x + y * nearer.x, y: x * along.y + y * nearer.y + z * upward.y }
}

fn plane(first: Point, second: Point, origin: Point) -> Text {
  "matrix({first.x} {first.y} {second.x} {second.y} {origin.text()})"
}

// These transforms lay a flat drawing in the model. Its coordinates are the other two axes.
pub fn facing_front(y: F64) -> Text { plane(along, upward, project(0, y, 0)) }
pub fn facing_side(x: F64) -> Text { plane(nearer, upward, project(x, 0, 0)) }
pub fn level(z: F64) -> Text { plane(along, nearer, project(0, 0, z)) }

pub fn line_through(points: [Point]) -> Text { "M{points.map(point => point.text()).join(" L")}" }

// Where a mitten stands at each place.
pub table perch(place: Place) -> Point {
  :pegs    => project(13, 215, 122)
  :sill    => project(150, 14, 84)
  :cubbies => project(525, 22, 84)
  :bench   => project(165, 195, 38)
  :stool   => project(385, 170, 44)
  :trunk   => project(545, 225, 44)
  :boots   => project(95, 362, 30)
  :basket  => project(335, 345, 26)
}

pub const bin: Point = project(455, 372, 48)
