// What's to become of a pinned memory.
import ./mittens { Mitten, Row }
import ./night { Choice, Night }
import ./pins { Pins }
import ./planner { Plan }
import ./rescues { Rescue }

pub type Standing = safe | can_be_kept | out_of_reach | forgotten

// `best` is the night's best plan.
pub fn standing_of(row: Row, night: Night, best: Plan?) -> Standing {
  claim (result == :forgotten) == (night.wool.where_is(row) != :in_mitten)
  claim (result == :safe)
    == (night.wool.where_is(row) == :in_mitten and night.company_of(row.owner) != :single)

  if not night.wool.remembers(row) { return :forgotten }
  if not night.is_single(row.owner) { return :safe }
  if best is some(plan) and plan.ending.wool.remembers(row) { :can_be_kept } else { :out_of_reach }
}

// "Can be kept" is never an empty promise: there are choices that the rules accept, and that save
// all seven with that memory, and with just the number of memories that's shown.
pub proof fn can_be_kept_is_true(row: Row, night: Night, options: [Rescue], pins: Pins) {
  spec best = planner.best_plan(night, options, pins)
  claim if standing_of(row, night, best) == :can_be_kept {
    best is some(plan)
      and night.after(plan.choices) is some(ending)
      and ending.wool.where_is(row) == :in_mitten
      and ending.memories_saved() == plan.memories
      and every mitten: Mitten { not ending.is_single(mitten) }
  }
}

// How an ending that saved all seven compares with the best from dusk.
pub type Verdict = best | fewer_memories(best: Int) | worse_pins

pub fn verdict_on(ending: Night, pins: Pins) -> Verdict {
  dusk = Night(ending.day)
  best =
    planner.best_plan(dusk, rescues.possible_in(dusk), pins) else panic("every night can be won")
  if pins.rows.any(row => ending.wool.remembers(row) != best.ending.wool.remembers(row)) {
    return :worse_pins
  }

  if ending.memories_saved() < best.memories { :fewer_memories(best.memories) } else { :best }
}

// The pins that can be kept in one night, and are out of reach in a later one.
pub fn put_out_of_reach(
  pins: Pins,
  night: Night,
  best: Plan?,
  later: Night,
  later_best: Plan?,
) -> List<Row> {
  claim every row: Row {
    result.has(row)
      == (pins.rows.has(row)
        and standing_of(row, night, best) == :can_be_kept
        and standing_of(row, later, later_best) == :out_of_reach)
  }

  pins.rows.filter(
    row => standing_of(row, night, best) == :can_be_kept
      and standing_of(row, later, later_best) == :out_of_reach
  )
}

// No choice takes a pin by surprise. One that was safe or could be kept is still so afterward,
// unless it's among the rows that the choice costs, or the pins that it puts out of reach.
pub proof fn no_pin_is_lost_untold(
  row: Row,
  pins: Pins,
  night: Night,
  best: Plan?,
  choice: Choice,
  later_best: Plan?,
) {
  require pins.rows.has(row) and standing_of(row, night, best) is :safe | :can_be_kept
  claim if night.after([choice]) is some(later) {
    standing_of(row, later, later_best) is :safe | :can_be_kept
      or night.cost(choice).rows.has(row)
      or put_out_of_reach(pins, night, best, later, later_best).has(row)
  }
}
