// On a phone the names are drawn large, and no longer fit in a line above their mittens. This finds
// room for them.
import ./projection { Point }

// strays.css enlarges a name's tag by this much.
pub const enlargement = 1.9

pub data Patch { middle: Point, width: F64, height: F64 }

pub fn Patch.overlaps(self, other: Patch) -> Bool {
  2.0 * (@middle.x - other.middle.x).abs() < @width + other.width
    and 2.0 * (@middle.y - other.middle.y).abs() < @height + other.height
}

// This is the drawing, down to the zoom buttons.
fn Patch.is_in_frame(self) -> Bool {
  -275.0 + @width / 2.0 <= @middle.x <= 760.0 - @width / 2.0
    and -200.0 + @height / 2.0 <= @middle.y <= 400.0 - @height / 2.0
}

// The sides of a mitten that its name may go on, with the clearest first.
const sides: List<(F64, F64)> = [
  (0.0, -1.0), (-0.4, -1.0), (0.4, -1.0), (-0.7, -1.0), (0.7, -1.0), (-1.0, 0.0), (1.0, 0.0),
  (0.0, 1.0), (-0.4, 1.0), (0.4, 1.0), (-0.7, 1.0), (0.7, 1.0),
  (-1.0, -0.5), (1.0, -0.5), (-1.0, 0.5), (1.0, 0.5), (-1.0, -1.0), (1.0, -1.0), (-1.0, 1.0),
  (1.0, 1.0),
]

// The nearest patch of this size to `body` that's clear of all that's `taken`.
pub fn room_beside(body: Patch, width: F64, height: F64, taken: [Patch]) -> Patch {
  for gap in 1..1000 by 8 {
    across = (body.width + width) / 2.0 + F64(gap)
    down = (body.height + height) / 2.0 + F64(gap)
    for side in sides {
      patch = Patch { middle: body.middle.moved(side.0 * across, side.1 * down), width, height }
      if patch.is_in_frame() and not taken.any(other => other.overlaps(patch)) { return patch }
    }
  }

  panic("the model has no room for a name")
}
