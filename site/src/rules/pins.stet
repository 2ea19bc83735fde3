// The memories that the player most wants to keep on one night.
import json { Json }
import ./mittens { Row }
import ./wool { Wool }

pub const most_pins = 7

// The dearest comes first.
pub type Pins { pub readonly rows: List<Row> = [] }
  // That isn't `most_pins`, since a slip there would change both.
  claim @rows.size <= 7
  // allow(slow-guard): there are at most seven.
  claim every later in 0..@rows.size {
    every earlier in 0..later { @rows[earlier] != @rows[later] }
  }

pub Pins is Json

pub fn Pins.new() -> Pins {
  claim result.rows.is_empty()

  Pins {}
}

pub fn Pins.has(self, row: Row) -> Bool { @rows.has(row) }
pub fn Pins.is_full(self) -> Bool { @rows.size == most_pins }

pub type PinChange = add(Row) | move_up(Row) | remove(Row)

// A change that can't be made does nothing.
pub fn Pins.change(edit self, change: PinChange, wool: Wool) {
  spec had = old @rows
  claim match change {
    :add(row) if wool.remembers(row) and not had.has(row) and had.size < 7 => @rows == had + [row]
    :move_up(row) if had.find(row) is some(at) and at > 0 =>
      @rows == had[..at - 1] + [row, had[at - 1]] + had[at + 1..]
    :remove(row) => @rows == had.filter(other => other != row)
    else => @rows == had
  }

  match change {
    :add(row) => if wool.remembers(row) and not @has(row) and not @is_full() { @rows.push(row) }
    :move_up(row) => if @rows.find(row) is some(at) and at > 0 { @rows.swap(at - 1, at) }
    :remove(row) => @rows.retain(other => other != row)
  }
}

// How much it would hurt to lose some rows. Each pin outweighs all the later ones together.
pub fn Pins.weight_of(self, lost: [Row]) -> Int {
  var weight = 0
  for row in @rows {
    weight = 2 * weight + if lost.has(row) { 1 } else { 0 }
  }

  weight
}
