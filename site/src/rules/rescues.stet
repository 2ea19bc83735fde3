// Lists the ways to save two mittens, or one with the twin. matching.stet picks the closest of them
// for one mitten, and planner.stet fits them together into the best ending.
import ./mittens { Color, Mitten, Row }
import ./night { Choice, Night }
import ./room
import ./routes { Outcome, Route }

// Who a mitten is saved with: another of the seven, or a twin that it knits.
pub type Partner = stray(Mitten) | twin

pub table pairing(mitten: Mitten, partner: Partner) -> Choice {
  _ | :stray(other) => :pair(mitten, other)
  _ | :twin         => :knit_twin(mitten)
}

// A way to save two mittens as a pair, or one with the twin.
pub data Rescue { mitten: Mitten, partner: Partner, pattern: List<Color>, route: Route }

// This is none if the rescue doesn't save that mitten.
pub fn Rescue.partner_of(self, mitten: Mitten) -> Partner? {
  if @mitten == mitten { return @partner }
  if @saves(mitten) { Partner.stray(@mitten) } else { none }
}

pub fn Rescue.saves(self, mitten: Mitten) -> Bool {
  @mitten == mitten or (@partner is :stray(other) and other == mitten)
}

// The twin remembers nothing.
pub fn Rescue.memories(self) -> Int {
  if @partner is :twin { @pattern.size } else { 2 * @pattern.size }
}

// What its own mittens unravel, which leaves out the yarn that others drop for a twin.
pub fn Rescue.own_losses(self) -> List<Row> { @route.lost.filter(row => @saves(row.owner)) }

// Every rescue that there's still time for, if it had the rest of the night to itself. A twin's
// yarn isn't counted yet, since in a whole plan it comes from the other rescues.
pub fn possible_in(night: Night) -> List<Rescue> {
  var found = List<Rescue>()
  if night.is_over { return found }
  singles = night.singles()
  outcomes = singles.map(mitten => routes.outcomes(night, mitten))
  for i, mitten in singles {
    if not night.are_needles_used() { found += quickest(twin_rescues(mitten, outcomes[i])) }
    for j in i + 1..singles.size {
      found += quickest(pair_rescues(mitten, outcomes[i], singles[j], outcomes[j]))
    }
  }

  found.filter(rescue => rescue.route.fits(night))
}

fn twin_rescues(mitten: Mitten, outcomes: Map<Outcome, List<Route>>) -> List<Rescue> {
  var found = List<Rescue>()
  for outcome, ways in outcomes {
    if outcome.place != room.needles { continue }
    for route in ways {
      found.push(Rescue { mitten, partner: :twin, pattern: outcome.pattern, route })
    }
  }

  found
}

fn pair_rescues(
  mitten: Mitten,
  outcomes: Map<Outcome, List<Route>>,
  partner: Mitten,
  partner_outcomes: Map<Outcome, List<Route>>,
) -> List<Rescue> {
  var found = List<Rescue>()
  for outcome, ways in outcomes {
    partner_ways = partner_outcomes.get(outcome) else continue
    for route in ways.flat_map(way => partner_ways.map(other => way.joined(other))) {
      found.push(Rescue { mitten, partner: :stray(partner), pattern: outcome.pattern, route })
    }
  }

  found
}

// Drops each rescue that another reaches the same pattern as quickly as.
fn quickest(candidates: [Rescue]) -> List<Rescue> {
  var kept = List<Rescue>()
  for rescue in candidates.sorted_by(it => it.route.hours()) {
    is_beaten = kept.any(
      other => other.pattern == rescue.pattern and other.route.is_as_quick_as(rescue.route)
    )
    if not is_beaten { kept.push(rescue) }
  }

  kept
}
