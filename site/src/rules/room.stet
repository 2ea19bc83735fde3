// The places in the cloakroom where a mitten can lie, and the crossings between them.
import json { Json }

pub table Place | title: Str {
  pegs          | "the pegs"
  sill          | "the sill"
  cubbies       | "the cubbies"
  bench         | "the bench"
  stool         | "the stool"
  trunk         | "the trunk"
  boots         | "the boot rack"
  basket        | "the basket"
}

pub Place is Json

// The knitting needles are here.
pub const needles = Place.basket

// A crossing can be made in either direction.
pub data Crossing { from: Place, to: Place, rows: Size, is_over_radiator: Bool = false }

pub const crossings: List<Crossing> = [
  Crossing { from: :pegs, to: :sill, rows: 2 },
  Crossing { from: :pegs, to: :bench, rows: 1 },
  Crossing { from: :boots, to: :pegs, rows: 1 },
  Crossing { from: :boots, to: :bench, rows: 1 },
  Crossing { from: :boots, to: :basket, rows: 2 },
  Crossing { from: :bench, to: :sill, rows: 1 },
  Crossing { from: :bench, to: :stool, rows: 2 },
  Crossing { from: :bench, to: :basket, rows: 2 },
  Crossing { from: :sill, to: :stool, rows: 3 },
  Crossing { from: :sill, to: :cubbies, rows: 1, is_over_radiator: true },
  Crossing { from: :stool, to: :cubbies, rows: 2 },
  Crossing { from: :stool, to: :trunk, rows: 1 },
  Crossing { from: :trunk, to: :cubbies, rows: 1 },
  Crossing { from: :basket, to: :stool, rows: 1 },
  Crossing { from: :basket, to: :trunk, rows: 3 },
]

pub fn Crossing.other_end(self, place: Place) -> Place? {
  if place == @from { @to } else if place == @to { @from } else { none }
}

spec fn Crossing.joins(self, a: Place, b: Place) -> Bool {
  (@from, @to) == (a, b) or (@from, @to) == (b, a)
}

pub fn crossing_between(a: Place, b: Place) -> Crossing? {
  claim if result is some(crossing) { crossings.has(crossing) and crossing.joins(a, b) }
  claim (result is none) == every crossing in crossings { not crossing.joins(a, b) }

  crossings.first_where(crossing => crossing.other_end(a) == b)
}

pub fn neighbors(place: Place) -> List<Place> {
  Place.all.filter(other => crossing_between(place, other) is not none)
}

expect neighbors(:sill) == [:pegs, :cubbies, :bench, :stool]
expect crossing_between(:cubbies, :sill)?.is_over_radiator == true
expect crossing_between(:pegs, :trunk) is none

// The model draws every crossing, so a second one between two places would show the wrong length.
test "each crossing is the only one between its ends" {
  for crossing in crossings {
    expect crossing.from != crossing.to and crossing_between(crossing.to, crossing.from) == crossing
  }
}
