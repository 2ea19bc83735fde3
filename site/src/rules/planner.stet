// Looks ahead for the ending that saves all seven with the dearest pins, and then the most
// memories.
import ./mittens { Color, Mitten, Row }
import ./night { Choice, Night }
import ./pins { Pins }
import ./room
import ./routes { Outcome, Route }
import ./twin_yarn

// A way to save two mittens as a pair, or one with the twin.
pub data Rescue { mitten: Mitten, partner: Mitten?, pattern: List<Color>, route: Route }

pub data Plan { choices: List<Choice>, ending: Night, memories: Int }

// A pair that has nothing left to do needn't wait for the others.
pub fn Plan.next_choice(self) -> Choice {
  busy = @choices.filter_map(choice => choice.payer())
  ready = @choices.first_where(
    choice => choice is :pair(first, second) and not busy.has(first) and not busy.has(second)
  )
  ready else @choices.first() else :end_night
}

pub fn Rescue.saves(self, mitten: Mitten) -> Bool { @mitten == mitten or @partner == mitten }

// Every rescue that there's still time for, if it had the rest of the night to itself. A twin's
// yarn isn't counted yet, since in a whole plan it comes from the other rescues.
pub fn rescues(night: Night) -> List<Rescue> {
  var found = List<Rescue>()
  if night.is_over { return found }
  singles = night.singles()
  outcomes = singles.map(mitten => routes.outcomes(night, mitten))
  for i, mitten in singles {
    if not night.are_needles_used() { found += quickest(twin_rescues(mitten, outcomes[i])) }
    for j in i + 1..singles.size {
      found += quickest(pair_rescues(mitten, outcomes[i], singles[j], outcomes[j]))
    }
  }

  found.filter(rescue => rescue.route.fits(night))
}

fn twin_rescues(mitten: Mitten, outcomes: Map<Outcome, List<Route>>) -> List<Rescue> {
  var found = List<Rescue>()
  for outcome, ways in outcomes {
    if outcome.place != room.needles { continue }
    for route in ways {
      found.push(Rescue { mitten, partner: none, pattern: outcome.pattern, route })
    }
  }

  found
}

fn pair_rescues(
  mitten: Mitten,
  outcomes: Map<Outcome, List<Route>>,
  partner: Mitten,
  partner_outcomes: Map<Outcome, List<Route>>,
) -> List<Rescue> {
  var found = List<Rescue>()
  for outcome, ways in outcomes {
    partner_ways = partner_outcomes.get(outcome) else continue
    for route in ways.flat_map(way => partner_ways.map(other => way.joined(other))) {
      found.push(Rescue { mitten, partner, pattern: outcome.pattern, route })
    }
  }

  found
}

// Drops each rescue that another reaches the same pattern as quickly as.
fn quickest(candidates: [Rescue]) -> List<Rescue> {
  var kept = List<Rescue>()
  for rescue in candidates.sorted_by(it => it.route.hours()) {
    is_beaten = kept.any(
      other => other.pattern == rescue.pattern and other.route.is_as_quick_as(rescue.route)
    )
    if not is_beaten { kept.push(rescue) }
  }

  kept
}

// What its own mittens unravel, which leaves out the yarn that others drop for a twin.
pub fn Rescue.own_losses(self) -> List<Row> { @route.lost.filter(row => @saves(row.owner)) }

// The closest keeps the dearest pins. Then it has the most rows, then the fewest hours on the
// clock, then the least unravelling.
fn Rescue.distance(self, night: Night, pins: Pins) -> (Int, Int, Int, Int) {
  (pins.weight_of(@own_losses()), -@pattern.size, @route.hours_on_clock(night), @route.hours())
}

// `candidates` are in order, with the closest first. Dropping its yarn never brings one closer.
fn closest_twin(night: Night, knitter: Mitten, candidates: [Rescue], pins: Pins) -> Rescue? {
  if candidates.is_empty() { return none }
  donors = night.singles().filter(it => it != knitter).map(it => twin_yarn.drops(night, it))
  var found = List<Rescue>()
  for rescue in candidates {
    if found.any(it => it.distance(night, pins) <= rescue.distance(night, pins)) { break }
    for route in twin_yarn.supplied(night, knitter, rescue.pattern, rescue.route, donors) {
      found.push(Rescue { ..rescue, route })
    }
  }

  found.min_by(it => it.distance(night, pins))
}

fn Rescue.names_its_losses(self, night: Night, later: Night) -> Bool {
  night.wool.rows(:in_mitten).all(row => @route.lost.has(row) != later.wool.remembers(row))
}

// The closest rescue of one mitten with another, or with the twin. A twin's route has the steps in
// which others drop its yarn.
pub fn closest_match(
  night: Night,
  options: [Rescue],
  mitten: Mitten,
  partner: Mitten?,
  pins: Pins,
) -> Rescue? {
  // A match can be made with the pattern, the losses and the hours that it gives. The search isn't
  // proved, so this holds because each match is played through before it's given out.
  claim if result is some(rescue) {
    night.after(rescue.route.choices(night)) is some(later)
      and later.hour == night.hour + rescue.route.hours_on_clock(night)
      and later.pattern(mitten) == rescue.pattern
      and rescue.names_its_losses(night, later)
      and match partner {
        some(other) => later.refusal(:pair(mitten, other)) is none
        none => later.refusal(:knit_twin(mitten)) is none
      }
  }

  candidates = options
    .filter(
      it => it.saves(mitten)
        and if partner is some(other) { it.saves(other) } else { it.partner is none }
    )
    .sorted_by(it => it.distance(night, pins))
  rescue: Rescue = if partner is none {
    try closest_twin(night, mitten, candidates, pins)
  } else {
    try candidates.first()
  }

  pairing: Choice = if partner is some(other) { :pair(mitten, other) } else { :knit_twin(mitten) }
  later = night.after(rescue.route.choices(night)) else panic("the rules refused the match")
  is_as_promised = later.hour == night.hour + rescue.route.hours_on_clock(night)
    and later.pattern(mitten) == rescue.pattern
    and rescue.names_its_losses(night, later)
    and later.refusal(pairing) is none
  if not is_as_promised { panic("the match doesn't end as it promised") }
  rescue
}

// Some rescues that fit into the night together.
data Draft {
  unsaved: List<Mitten>,
  route: Route = Route {},
  pairings: List<Choice> = [],
  memories: Int,
  // By color, the rows that no pair has spoken for. Each rescue takes its pattern twice over, and
  // so long as none of these runs short, the floor will end up with what the twin needs.
  spare_yarn: List<Int>,
}

fn first_draft(night: Night) -> Draft {
  spare =
    night.wool.rows(:on_floor) + night.singles().flat_map(mitten => night.wool.rows_of(mitten))
  Draft {
    unsaved: night.singles(),
    memories: night.memories_saved(),
    spare_yarn: Color.all.map(color => Int(spare.count(row => row.color == color))),
  }
}

// An odd one out is given the twin first. After that, the first who's left needs a partner.
fn Draft.can_take(self, rescue: Rescue) -> Bool {
  is_odd = @unsaved.size % 2 == 1
  partner = rescue.partner else return is_odd
  not is_odd and rescue.mitten == @unsaved[0] and @unsaved.has(partner)
}

fn Draft.plus(self, rescue: Rescue) -> Draft {
  var next = self
  next.unsaved.retain(mitten => not rescue.saves(mitten))
  next.route = @route.joined(rescue.route)
  for color in rescue.pattern { next.spare_yarn[Int(color)] -= 2 }
  if rescue.partner is some(partner) {
    next.pairings.push(:pair(rescue.mitten, partner))
    next.memories += 2 * rescue.pattern.size
  } else {
    next.pairings.push(:knit_twin(rescue.mitten))
    next.memories += rescue.pattern.size
  }

  next
}

fn Draft.merit(self, pins: Pins) -> (Int, Int, Int) {
  (-pins.weight_of(@route.lost), @memories, -@route.hours())
}

// `options` are in order, with the quickest first.
fn complete(draft: Draft, options: [Rescue], night: Night, pins: Pins, edit best: Draft?) {
  if draft.unsaved.is_empty() {
    if best is some(rival) and rival.merit(pins) >= draft.merit(pins) { return }
    best = draft
    return
  }

  // Each pair that's left after this rescue will take at least as long as the quickest of all.
  least_hours = options.first_where(it => it.partner is not none)?.route.hours() else 0
  pairs_to_come = (draft.unsaved.size - 1) / 2
  spare_hours = night.hours_left() - draft.route.hours() - pairs_to_come * least_hours
  for rescue in options {
    if rescue.route.hours() > spare_hours { break }
    if not draft.can_take(rescue) { continue }
    next = draft.plus(rescue)
    if next.route.fits(night) and next.spare_yarn.all(rows => rows >= 0) {
      complete(next, options, night, pins, edit best)
    }
  }
}

// This is none if it's too late to save everyone. `options` are the night's `rescues`.
pub fn best_plan(night: Night, options: [Rescue], pins: Pins) -> Plan? {
  // The search isn't proved. This holds because each plan is played through before it's given out.
  claim if result is some(plan) {
    night.after(plan.choices) == plan.ending
      and plan.ending.memories_saved() == plan.memories
      and every mitten: Mitten { not plan.ending.is_single(mitten) }
  }

  var best: Draft? = none
  complete(first_draft(night), options.sorted_by(it => it.route.hours()), night, pins, edit best)
  draft = try best
  choices = draft.route.choices(night) + draft.pairings.reversed()
  ending = night.after(choices) else panic("the rules refused the plan")
  if not ending.singles().is_empty() or ending.memories_saved() != draft.memories {
    panic("the plan doesn't end as it promised")
  }

  Plan { choices, ending, memories: draft.memories }
}
