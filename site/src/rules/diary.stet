// What the browser keeps. Each night is played again from its choices, so a save that's been
// damaged or edited can't break a rule. The records are taken on trust.
import json { Json }
import ./night { Choice, Night }
import ./pins { PinChange, Pins }
import ./week { Day }

pub type Diary {
  pub readonly day: Day = :monday,
  choices: Map<Day, List<Choice>> = Map(),
  // The most memories that each night has ended with, when all seven were saved.
  pub readonly records: Map<Day, Int> = Map(),
  pins: Map<Day, Pins> = Map(),
}
  // Only `choose` moves a night on. Other files can't write the choices at all.
  claim every method except [choose] {
    every day: Day { begins_with(old @choices_on(day), @choices_on(day)) }
  }
  // Only these three change any choices, and each is told what the player saw.
  claim every method except [choose, take_back, start_over] {
    every day: Day { @choices_on(day) == old @choices_on(day) }
  }
  // Nothing touches another night, or lowers a record.
  claim every method {
    every day: Day {
      (day == old @day or @choices_on(day) == old @choices_on(day))
        and (@records.get(day) else 0) >= (old @records.get(day) else 0)
    }
  }
  // Playing, taking back and starting over leave the pins alone.
  claim every method except [change_pins, use_earlier_pins] {
    every day: Day { @pins_on(day) == old @pins_on(day) }
  }
  // Using an earlier night's pins never replaces one that a night already has.
  claim every method except [change_pins] {
    every day: Day {
      old @pins_on(day).rows.is_empty() or @pins_on(day) == old @pins_on(day)
    }
  }

pub Diary is Json

spec fn begins_with(choices: [Choice], first: [Choice]) -> Bool {
  first.size <= choices.size and first == choices[..first.size]
}

pub fn Diary.new() -> Diary {
  claim every day: Day { result.choices_on(day).is_empty() }

  Diary {}
}

fn Diary.choices_on(self, day: Day) -> List<Choice> { @choices.get(day) else [] }
pub fn Diary.pins_on(self, day: Day) -> Pins { @pins.get(day) else Pins() }

pub data Turn { before: Night, choice: Choice, after: Night }

// Tonight so far, which stops short at any choice that the rules refuse.
pub fn Diary.turns(self) -> List<Turn> {
  claim begins_with(@choices_on(@day), result.map(turn => turn.choice))

  // Each turn is played by the rules, from where the one before left off.
  claim every i in 0..result.size {
    result[i].before.after([result[i].choice]) == result[i].after
      and result[i].before == if i == 0 { Night(@day) } else { result[i - 1].after }
  }

  // It leaves out nothing that could have been played.
  claim if @choices_on(@day).get(result.size) is some(next) {
    (result.last()?.after else Night(@day)).refusal(next) is not none
  }

  var night = Night(@day), turns = List<Turn>()
  for choice in @choices_on(@day) {
    after = night.after([choice]) else break
    turns.push(Turn { before: night, choice, after })
    night = after
  }

  turns
}

pub fn Diary.night(self) -> Night { @turns().last()?.after else Night(@day) }

fn Diary.choices_made(self) -> List<Choice> { @turns().map(turn => turn.choice) }

// What's left out stays in the save, until tonight's choices are next changed.
pub fn Diary.is_cut_short(self) -> Bool {
  claim result == (@choices_made() != @choices_on(@day))

  @turns().size < @choices_on(@day).size
}

// A choice, with the night and the pins that its cost is shown for.
pub data Proposal { choice: Choice, night: Night, pins: Pins }

// If another tab has changed the night or its pins since the player saw the cost, the choice might
// cost something else, so it isn't made.
pub fn Diary.choose(edit self, seen: Proposal) {
  spec is_as_seen = old @night() == seen.night and old @pins_on(@day) == seen.pins
  claim if is_as_seen and seen.night.after([seen.choice]) is not none {
    @choices_on(@day) == old @choices_made() + [seen.choice]
  } else {
    identical(self, old self)
  }

  claim @day == old @day

  if @night() != seen.night or @pins_on(@day) != seen.pins { return }
  after = seen.night.after([seen.choice]) else return
  @choices[@day] = @choices_made() + [seen.choice]
  if after.is_over and after.singles().is_empty() {
    @records[@day] = max(after.memories_saved(), @records.get(@day) else 0)
  }
}

// In these two, `seen` is tonight as the player was shown it. If another tab has moved on since,
// they'd erase choices that the player didn't mean, so they do nothing.
pub fn Diary.take_back(edit self, seen: [Turn]) {
  claim if old @turns() == seen and not seen.is_empty() {
    @choices_on(@day) == (old @choices_made())[..seen.size - 1]
  } else {
    identical(self, old self)
  }

  if @turns() != seen or seen.is_empty() { return }
  var choices = @choices_made()
  choices.pop()
  @choices[@day] = choices
}

pub fn Diary.start_over(edit self, seen: [Turn]) {
  claim if old @turns() == seen { @choices_on(@day).is_empty() } else { identical(self, old self) }

  if @turns() == seen { @choices[@day] = [] }
}

pub fn Diary.turn_to(edit self, day: Day) { @day = day }

// `seen` is the night that the player was looking at, which another tab may have turned from.
pub fn Diary.change_pins(edit self, change: PinChange, seen: Day) {
  // A night is worked out from its day and its choices, so the wool and the clock stay as they
  // were.
  claim identical(self, Diary { ..old self, pins: @pins })
  claim @night() == old @night()
  claim every day: Day {
    (day == seen and day == @day) or @pins_on(day) == old @pins_on(day)
  }

  if @day != seen { return }
  var changed = @pins_on(@day)
  changed.change(change, @night().wool)
  @pins[@day] = changed
}

pub data EarlierPins { day: Day, pins: Pins }

// What's on offer while tonight has no pins: those of the nearest earlier night that has any.
pub fn Diary.earlier_pins(self) -> EarlierPins? {
  spec has_any = any day: Day { Int(day) < Int(@day) and not @pins_on(day).rows.is_empty() }
  claim (result is not none)
    == (has_any and @pins_on(@day).rows.is_empty() and not @night().is_over)
  claim if result is some(offer) {
    Int(offer.day) < Int(@day)
      and offer.pins == @pins_on(offer.day)
      and not offer.pins.rows.is_empty()
      and every day: Day {
        if Int(offer.day) < Int(day) < Int(@day) { @pins_on(day).rows.is_empty() }
      }
  }

  if not @pins_on(@day).rows.is_empty() or @night().is_over { return none }
  nearest = try Day.all[..Int(@day)].last_where(day => not @pins_on(day).rows.is_empty())
  EarlierPins { day: nearest, pins: @pins_on(nearest) }
}

// The player was shown `offer` on the night `seen`. If another tab has changed either since, they'd
// get pins that they didn't ask for, so this does nothing.
pub fn Diary.use_earlier_pins(edit self, offer: EarlierPins, seen: Day) {
  claim if old @day == seen and old @earlier_pins() == offer {
    @pins_on(seen).rows == offer.pins.rows and @earlier_pins() is none
  } else {
    identical(self, old self)
  }

  claim identical(self, Diary { ..old self, pins: @pins })
  claim @night() == old @night()
  claim every day: Day { day == @day or @pins_on(day) == old @pins_on(day) }

  if @day == seen and @earlier_pins() == offer { @pins[@day] = offer.pins }
}
