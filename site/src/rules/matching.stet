// Finds one mitten's closest match with a partner, if the rest of the night went to that alone.
import ./mittens { Mitten }
import ./night { Choice, Night }
import ./pins { Pins }
import ./rescues { Rescue }
import ./twin_yarn

// The closest keeps the dearest pins. Then it has the most rows, then the fewest hours on the
// clock, then the least unravelling.
fn distance_of(rescue: Rescue, night: Night, pins: Pins) -> (Int, Int, Int, Int) {
  (
    pins.weight_of(rescue.own_losses()),
    -rescue.pattern.size,
    rescue.route.hours_on_clock(night),
    rescue.route.hours(),
  )
}

// `candidates` are in order, with the closest first. Dropping its yarn never brings one closer.
fn closest_twin(night: Night, knitter: Mitten, candidates: [Rescue], pins: Pins) -> Rescue? {
  if candidates.is_empty() { return none }
  donors = night.singles().filter(it => it != knitter).map(it => twin_yarn.drops(night, it))
  var found = List<Rescue>()
  for rescue in candidates {
    if found.any(it => distance_of(it, night, pins) <= distance_of(rescue, night, pins)) { break }
    for route in twin_yarn.supplied(night, knitter, rescue.pattern, rescue.route, donors) {
      found.push(Rescue { ..rescue, route })
    }
  }

  found.min_by(it => distance_of(it, night, pins))
}

fn names_its_losses(rescue: Rescue, night: Night, later: Night) -> Bool {
  night.wool.rows(:in_mitten).all(row => rescue.route.lost.has(row) != later.wool.remembers(row))
}

// The closest rescue of one mitten with another, or with the twin. A twin's route has the steps in
// which others drop its yarn.
pub fn closest_match(
  night: Night,
  options: [Rescue],
  mitten: Mitten,
  partner: Mitten?,
  pins: Pins,
) -> Rescue? {
  // A match can be made with the pattern, the losses and the hours that it gives. The search isn't
  // proved, so this holds because each match is played through before it's given out.
  claim if result is some(rescue) {
    night.after(rescue.route.choices(night)) is some(later)
      and later.hour == night.hour + rescue.route.hours_on_clock(night)
      and later.pattern(mitten) == rescue.pattern
      and names_its_losses(rescue, night, later)
      and match partner {
        some(other) => later.refusal(:pair(mitten, other)) is none
        none => later.refusal(:knit_twin(mitten)) is none
      }
  }

  candidates = options
    .filter(
      it => it.saves(mitten)
        and if partner is some(other) { it.saves(other) } else { it.partner is none }
    )
    .sorted_by(it => distance_of(it, night, pins))
  rescue: Rescue = if partner is none {
    try closest_twin(night, mitten, candidates, pins)
  } else {
    try candidates.first()
  }

  pairing: Choice = if partner is some(other) { :pair(mitten, other) } else { :knit_twin(mitten) }
  later = night.after(rescue.route.choices(night)) else panic("the rules refused the match")
  is_as_promised = later.hour == night.hour + rescue.route.hours_on_clock(night)
    and later.pattern(mitten) == rescue.pattern
    and names_its_losses(rescue, night, later)
    and later.refusal(pairing) is none
  if not is_as_promised { panic("the match doesn't end as it promised") }
  rescue
}
