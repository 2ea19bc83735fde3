// Which rows a mitten loses. Each function takes the rows that it has, from fingertip to cuff.
import ./mittens { Color, Row }

// With fewer rows than this, it wouldn't be a mitten any more.
pub const fewest_rows = 2

// A crossing is paid out from the cuff. A hot radiator scorches off the fingertip as well.
pub fn lost_by_crossing(rows: [Row], distance: Size, is_scorched: Bool) -> List<Row> {
  claim every row in result { rows.has(row) }
  claim result.size == min(rows.size, distance + if is_scorched { 1 } else { 0 })
  claim if mittens.is_in_order(rows) { mittens.is_in_order(result) }

  cuff = max(rows.size - distance, 0)
  fingertip = if is_scorched { min(cuff, 1) } else { 0 }
  rows[..fingertip] + rows[cuff..]
}

pub fn stripe(rows: [Row], color: Color) -> List<Row> {
  claim if mittens.is_in_order(rows) { mittens.is_in_order(result) }

  rows.filter(row => row.color == color)
}

expect lost_by_crossing([:bea, :swing, :moon, :ducks], 2, false) == [:moon, :ducks]
expect lost_by_crossing([:bea, :swing, :moon, :ducks], 1, true) == [:bea, :ducks]
expect lost_by_crossing([:bea, :swing], 3, true) == [:bea, :swing]
expect stripe([:bea, :swing, :moon, :ducks], :sky) == [:bea, :swing]
