// The page's state. A choice is first proposed, which shows its cost, and only then confirmed.
import storage
import ./rules/diary { Diary }
import ./rules/mittens { Mitten, Row }
import ./rules/night { Choice }

live diary = storage.slot("diary", Diary {}, on.outside_change: let_go())

pub live turns = @diary.value.turns()
pub live tonight = @diary.value.night()

pub var selected: Mitten? = none
pub var proposal: Choice? = none

// The choice that the pointer is resting on.
var glimpsed: Choice? = none

pub live considered = @proposal else @glimpsed

pub live at_stake: List<Row> = if @considered is some(choice) {
  @tonight.cost(choice).rows
} else {
  []
}

pub fn is_allowed(choice: Choice) -> Bool { @tonight.refusal(choice) is none }

// Picking the same mitten again puts it down.
pub fn pick(mitten: Mitten) {
  withdraw()
  @selected = if @selected == mitten { none } else { mitten }
}

pub fn glimpse(choice: Choice?) { @glimpsed = choice }

pub fn propose(choice: Choice) {
  if not is_allowed(choice) { return }
  @proposal = choice
  @selected = choice.payer() else @selected
}

pub fn withdraw() {
  @proposal = none
  @glimpsed = none
}

pub fn let_go() {
  withdraw()
  @selected = none
}

pub fn confirm() {
  choice = @proposal else return
  seen = @tonight
  @diary.change(it => it.choose(choice, seen))
  if choice.payer() is none { let_go() } else { withdraw() }
}

pub fn take_back() {
  withdraw()
  @diary.change(it => it.take_back())
}
