// Where all the yarn is. Nothing outside this file can move any.
import ./mittens { Color, Mitten, Row, rows_each }

// The twin is an eighth mitten, knitted from yarn that was on the floor.
pub type Whereabouts = in_mitten | on_floor | in_twin

// Each row is in exactly one place, so yarn can be neither lost nor counted twice.
pub type Wool { whereabouts: [Whereabouts; 56] }

pub fn Wool.new() -> Wool {
  claim every row: Row { result.remembers(row) }

  Wool { whereabouts: [Whereabouts.in_mitten; 56] }
}

pub fn Wool.where_is(self, row: Row) -> Whereabouts { @whereabouts[Int(row)] }

// A memory lasts only while its row is in the mitten that it began in.
pub fn Wool.remembers(self, row: Row) -> Bool { @where_is(row) == :in_mitten }

fn Wool.among(self, rows: [Row], whereabouts: Whereabouts) -> List<Row> {
  claim if mittens.is_in_order(rows) { mittens.is_in_order(result) }

  rows.filter(row => @where_is(row) == whereabouts)
}

fn owned_by(mitten: Mitten, rows: [Row]) -> List<Row> {
  claim if mittens.is_in_order(rows) { mittens.is_in_order(result) }

  rows.filter(row => row.owner == mitten)
}

pub fn Wool.rows(self, whereabouts: Whereabouts) -> List<Row> {
  claim every row: Row { result.has(row) == (@where_is(row) == whereabouts) }
  claim mittens.is_in_order(result)

  @among(Row.all, whereabouts)
}

// What a mitten has left, from fingertip to cuff.
pub fn Wool.rows_of(self, mitten: Mitten) -> List<Row> {
  claim every row: Row { result.has(row) == (row.owner == mitten and @remembers(row)) }
  claim mittens.is_in_order(result)

  owned_by(mitten, @rows(:in_mitten))
}

fn Wool.put(edit self, rows: [Row], whereabouts: Whereabouts) {
  claim every row: Row {
    @where_is(row) == if rows.has(row) { whereabouts } else { old @where_is(row) }
  }

  for row in rows { @whereabouts[Int(row)] = whereabouts }
}

pub fn Wool.unravel(edit self, mitten: Mitten, rows: [Row]) {
  proved require every row in rows { row.owner == mitten }
  claim every other: Mitten { other == mitten or @rows_of(other) == old @rows_of(other) }
  claim every row: Row {
    @where_is(row) == if rows.has(row) { :on_floor } else { old @where_is(row) }
  }

  claim @rows_of(mitten).size >= old @rows_of(mitten).size - rows.size

  @put(rows, :on_floor)
  proof pigeonhole(old @rows_of(mitten), row => row, @rows_of(mitten) + rows)
  prove every other: Mitten { other == mitten or @rows_of(other) == old @rows_of(other) } by {
    same_rows(old self, self, other, Row.all)
  }
}

pub fn Wool.knit_twin(edit self, yarn: [Row]) {
  proved require every row in yarn { @where_is(row) == :on_floor }
  claim every row: Row {
    @where_is(row) == if yarn.has(row) { :in_twin } else { old @where_is(row) }
  }

  claim every mitten: Mitten { @rows_of(mitten) == old @rows_of(mitten) }

  @put(yarn, :in_twin)
  prove every mitten: Mitten { @rows_of(mitten) == old @rows_of(mitten) } by {
    same_rows(old self, self, mitten, Row.all)
  }
}

pub spec fn Wool.has_yarn_for(self, pattern: [Color]) -> Bool {
  every color: Color {
    pattern.count(it => it == color) <= @rows(:on_floor).count(row => row.color == color)
  }
}

// Picks a row of yarn off the floor for each row of a pattern, or none if a color runs out.
pub fn Wool.yarn_for(self, pattern: [Color]) -> List<Row>? {
  claim (result is not none) == @has_yarn_for(pattern)
  claim if result is some(yarn) {
    mittens.pattern_of(yarn) == pattern and every i in 0..yarn.size {
      @where_is(yarn[i]) == :on_floor and not yarn[..i].has(yarn[i])
    }
  }

  floor = @rows(:on_floor)
  var picked = List<Row>()
  for at, color in pattern {
    invariant every dye: Color {
      unpicked(floor, picked, dye) + pattern[..at].count(it => it == dye)
        == floor.count(row => row.color == dye)
    }

    prove pattern == pattern[..at] + [color] + pattern[at + 1..]
    prove pattern[..at].count(it => it == color) < pattern.count(it => it == color)
    prove if @has_yarn_for(pattern) { unpicked(floor, picked, color) > 0 }
    next = try floor.first_where(row => row.color == color and not picked.has(row))
    proof picking_uses_one(floor, picked, next)
    picked.push(next)
  }

  picked
}

// How much of the yarn that a mitten began with is now in one place.
pub fn Wool.share_of(self, mitten: Mitten, whereabouts: Whereabouts) -> Int {
  owned_by(mitten, @rows(whereabouts)).size
}

const is_evenly_knitted: Bool = Mitten.all.all(mitten => knitted_rows(mitten) == rows_each)

fn knitted_rows(mitten: Mitten) -> Int { owned_by(mitten, Row.all).size }

// Whatever has happened, the yarn adds up to what it began as: in all, and for each mitten.
pub proof fn yarn_adds_up(wool: Wool, mitten: Mitten) {
  claim wool.rows(:in_mitten).size + wool.rows(:on_floor).size + wool.rows(:in_twin).size == 56
  claim wool.rows_of(mitten).size
      + wool.share_of(mitten, :on_floor)
      + wool.share_of(mitten, :in_twin)
    == rows_each

  prove is_evenly_knitted
  prove knitted_rows(mitten) == rows_each

  any_rows_add_up(wool, mitten, Row.all)
}

proof fn any_rows_add_up(wool: Wool, mitten: Mitten, rows: [Row]) {
  spec worn = wool.among(rows, :in_mitten)
  spec floor = wool.among(rows, :on_floor)
  spec twin = wool.among(rows, :in_twin)
  claim worn.size + floor.size + twin.size == rows.size
  claim owned_by(mitten, worn).size + owned_by(mitten, floor).size + owned_by(mitten, twin).size
    == owned_by(mitten, rows).size

  if rows.size > 0 { any_rows_add_up(wool, mitten, rows[1..]) }
}

// A mitten's rows depend only on what it remembers itself.
proof fn same_rows(before: Wool, after: Wool, mitten: Mitten, rows: [Row]) {
  claim if every row: Row {
    row.owner != mitten or before.remembers(row) == after.remembers(row)
  } {
    owned_by(mitten, before.among(rows, :in_mitten))
      == owned_by(mitten, after.among(rows, :in_mitten))
  }

  if rows.size > 0 { same_rows(before, after, mitten, rows[1..]) }
}

spec fn unpicked(floor: [Row], picked: [Row], color: Color) -> Int {
  claim result == 0 or any row in floor { row.color == color and not picked.has(row) }

  floor.count(row => row.color == color and not picked.has(row))
}

// Picking a row leaves one fewer of its color, and as many of every other.
proof fn picking_uses_one(floor: [Row], picked: [Row], next: Row) {
  require mittens.is_in_order(floor) and not picked.has(next)
  claim every color: Color {
    used = if floor.has(next) and next.color == color { 1 } else { 0 }
    unpicked(floor, picked + [next], color) == unpicked(floor, picked, color) - used
  }

  if floor.size > 0 { picking_uses_one(floor[1..], picked, next) }
}
