// Looks ahead for the ending that saves all seven with the dearest pins, and then the most
// memories.
import ./mittens { Color, Mitten, Row }
import ./night { Choice, Night }
import ./pins { Pins }
import ./rescues { Rescue }
import ./routes { Route }

pub data Plan { choices: List<Choice>, ending: Night, memories: Int }

// A pair that has nothing left to do needn't wait for the others.
pub fn Plan.next_choice(self) -> Choice {
  busy = @choices.filter_map(choice => choice.payer())
  ready = @choices.first_where(
    choice => choice is :pair(first, second) and not busy.has(first) and not busy.has(second)
  )
  ready else @choices.first() else :end_night
}

// Some rescues that fit into the night together.
data Draft {
  unsaved: List<Mitten>,
  route: Route = Route {},
  pairings: List<Choice> = [],
  memories: Int,
  // By color, the rows that no pair has spoken for. Each rescue takes its pattern twice over, and
  // so long as none of these runs short, the floor will end up with what the twin needs.
  spare_yarn: List<Int>,
}

fn first_draft(night: Night) -> Draft {
  spare =
    night.wool.rows(:on_floor) + night.singles().flat_map(mitten => night.wool.rows_of(mitten))
  Draft {
    unsaved: night.singles(),
    memories: night.memories_saved(),
    spare_yarn: Color.all.map(color => Int(spare.count(row => row.color == color))),
  }
}

// An odd one out is given the twin first. After that, the first who's left needs a partner.
fn Draft.can_take(self, rescue: Rescue) -> Bool {
  is_odd = @unsaved.size % 2 == 1
  match rescue.partner {
    :twin => is_odd
    :stray(other) => not is_odd and rescue.mitten == @unsaved[0] and @unsaved.has(other)
  }
}

fn Draft.plus(self, rescue: Rescue) -> Draft {
  var next = self
  next.unsaved.retain(mitten => not rescue.saves(mitten))
  next.route = @route.joined(rescue.route)
  for color in rescue.pattern { next.spare_yarn[Int(color)] -= 2 }
  next.pairings.push(rescues.pairing(rescue.mitten, rescue.partner))
  next.memories += rescue.memories()
  next
}

// What an ending costs. Less is better, and each field only counts if those before it are equal.
data Sacrifice { pin_weight_lost: Int, memories_lost: Int, hours_unravelling: Int }

Sacrifice is Ordered

fn Draft.sacrifice(self, pins: Pins) -> Sacrifice {
  Sacrifice {
    pin_weight_lost: pins.weight_of(@route.lost),
    memories_lost: Row.all.size - @memories,
    hours_unravelling: @route.hours(),
  }
}

// `options` are in order, with the quickest first.
fn complete(draft: Draft, options: [Rescue], night: Night, pins: Pins, edit best: Draft?) {
  if draft.unsaved.is_empty() {
    if best is some(rival) and rival.sacrifice(pins) <= draft.sacrifice(pins) { return }
    best = draft
    return
  }

  // Each pair that's left after this rescue will take at least as long as the quickest of all.
  least_hours = options.first_where(it => it.partner is not :twin)?.route.hours() else 0
  pairs_to_come = (draft.unsaved.size - 1) / 2
  spare_hours = night.hours_left() - draft.route.hours() - pairs_to_come * least_hours
  for rescue in options {
    if rescue.route.hours() > spare_hours { break }
    if not draft.can_take(rescue) { continue }
    next = draft.plus(rescue)
    if next.route.fits(night) and next.spare_yarn.all(rows => rows >= 0) {
      complete(next, options, night, pins, edit best)
    }
  }
}

// This is none if it's too late to save everyone. `options` are all of the night's rescues.
pub fn best_plan(night: Night, options: [Rescue], pins: Pins) -> Plan? {
  // The search isn't proved. This holds because each plan is played through before it's given out.
  claim if result is some(plan) {
    night.after(plan.choices) == plan.ending
      and plan.ending.memories_saved() == plan.memories
      and every mitten: Mitten { not plan.ending.is_single(mitten) }
  }

  var best: Draft? = none
  complete(first_draft(night), options.sorted_by(it => it.route.hours()), night, pins, edit best)
  draft = try best
  choices = draft.route.choices(night) + draft.pairings.reversed()
  ending = night.after(choices) else panic("the rules refused the plan")
  if not ending.singles().is_empty() or ending.memories_saved() != draft.memories {
    panic("the plan doesn't end as it promised")
  }

  Plan { choices, ending, memories: draft.memories }
}
