// Finds one mitten's closest match with a partner, if the rest of the night went to that alone.
import ./mittens { Mitten }
import ./night { Night }
import ./pins { Pins }
import ./rescues { Partner, Rescue }
import ./twin_yarn

// What a match costs. Less is closer, and each field only counts if those before it are equal.
data Distance { pin_weight_lost: Int, rows_lost: Int, hours_on_clock: Int, hours_unravelling: Int }

Distance is Ordered

fn distance_of(rescue: Rescue, night: Night, pins: Pins) -> Distance {
  Distance {
    pin_weight_lost: pins.weight_of(rescue.own_losses()),
    rows_lost: mittens.rows_each - rescue.pattern.size,
    hours_on_clock: rescue.route.hours_on_clock(night),
    hours_unravelling: rescue.route.hours(),
  }
}

// `candidates` are in order, with the closest first. Dropping its yarn never brings one closer.
fn closest_twin(night: Night, knitter: Mitten, candidates: [Rescue], pins: Pins) -> Rescue? {
  if candidates.is_empty() { return none }
  donors = night.singles().filter(it => it != knitter).map(it => twin_yarn.drops(night, it))
  var found = List<Rescue>()
  for rescue in candidates {
    if found.any(it => distance_of(it, night, pins) <= distance_of(rescue, night, pins)) { break }
    for route in twin_yarn.supplied(night, knitter, rescue.pattern, rescue.route, donors) {
      found.push(Rescue { ..rescue, route })
    }
  }

  found.min_by(it => distance_of(it, night, pins))
}

fn names_its_losses(rescue: Rescue, night: Night, later: Night) -> Bool {
  night.wool.rows(:in_mitten).all(row => rescue.route.lost.has(row) != later.wool.remembers(row))
}

// The closest rescue of one mitten with another, or with the twin. A twin's route has the steps in
// which others drop its yarn.
pub fn closest_match(
  night: Night,
  options: [Rescue],
  mitten: Mitten,
  partner: Partner,
  pins: Pins,
) -> Rescue? {
  // A match can be made with the pattern, the losses and the hours that it gives. The search isn't
  // proved, so this holds because each match is played through before it's given out.
  claim if result is some(rescue) {
    night.after(rescue.route.choices(night)) is some(later)
      and later.hour == night.hour + rescue.route.hours_on_clock(night)
      and later.pattern(mitten) == rescue.pattern
      and names_its_losses(rescue, night, later)
      and match partner {
        :stray(other) => later.refusal(:pair(mitten, other)) is none
        :twin => later.refusal(:knit_twin(mitten)) is none
      }
  }

  candidates = options
    .filter(it => it.partner_of(mitten) == partner)
    .sorted_by(it => distance_of(it, night, pins))
  rescue: Rescue = match partner {
    :stray(_) => try candidates.first()
    :twin => try closest_twin(night, mitten, candidates, pins)
  }

  later = night.after(rescue.route.choices(night)) else panic("the rules refused the match")
  is_as_promised = later.hour == night.hour + rescue.route.hours_on_clock(night)
    and later.pattern(mitten) == rescue.pattern
    and names_its_losses(rescue, night, later)
    and later.refusal(rescues.pairing(mitten, partner)) is none
  if not is_as_promised { panic("the match doesn't end as it promised") }
  rescue
}
