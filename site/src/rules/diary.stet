// What the browser keeps. That's only the choices, and each night is played again from them, so a
// save that's been damaged or edited can't break a rule.
import json { Json }
import ./night { Choice, Night }
import ./week { Day }

pub data Diary is Json {
  day: Day = :monday,
  choices: Map<Day, List<Choice>> = Map(),
  // The most memories that each night has ended with, when all seven were saved.
  records: Map<Day, Int> = Map(),
}

pub data Turn { before: Night, choice: Choice, after: Night }

// Tonight so far, which stops short at any choice that the rules refuse.
pub fn Diary.turns(self) -> List<Turn> {
  var night = Night(@day), turns = List<Turn>()
  for choice in @choices.get(@day) else [] {
    after = night.after([choice]) else break
    turns.push(Turn { before: night, choice, after })
    night = after
  }

  turns
}

pub fn Diary.night(self) -> Night { @turns().last()?.after else Night(@day) }

fn Diary.choices_made(self) -> List<Choice> { @turns().map(turn => turn.choice) }

// `seen` is the night in which the player was shown the cost. If another tab has moved on since,
// the choice might cost something else, so it isn't made.
pub fn Diary.choose(edit self, choice: Choice, seen: Night) {
  if @night() != seen { return }
  after = seen.after([choice]) else return
  @choices[@day] = @choices_made() + [choice]
  if after.is_over and after.singles().is_empty() {
    @records[@day] = max(after.memories_saved(), @records.get(@day) else 0)
  }
}

pub fn Diary.take_back(edit self) {
  var choices = @choices_made()
  choices.pop()
  @choices[@day] = choices
}

pub fn Diary.start_over(edit self) { @choices[@day] = [] }
