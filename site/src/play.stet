// The page's state, and all that a player can do to it. A choice is first proposed, which shows its
// cost, and only then accepted.
import widgets/dialog
import ./rules/diary { Diary, EarlierPins, Proposal }
import ./rules/mittens { Mitten, Row }
import ./rules/night { Choice }
import ./rules/pins { PinChange }
import ./rules/planner
import ./rules/rescues
import ./rules/week { Day }
import ./save { saved_game }

// Whatever was in hand or proposed may not be in the game that another tab has saved.
pub live save = saved_game(on.outside_change: let_go())

live diary = @save.diary

pub live turns = @diary.turns()
pub live tonight = @diary.night()
pub live records = @diary.records
pub live pins = @diary.pins_on(@diary.day)
pub live earlier_pins = @diary.earlier_pins()
pub live rescues = rescues.possible_in(@tonight)
pub live best_plan = planner.best_plan(@tonight, @rescues, @pins)

pub var selected: Mitten? = none
var proposed: Choice? = none

// The memory that would have been an eighth pin.
pub var refused_pin: Row? = none

// The choice that the pointer is resting on.
var glimpsed: Choice? = none

pub live shows_morning = @tonight.is_over and @selected is none

pub live proposal: Proposal? = if @proposed is some(choice) {
  Proposal { choice, night: @tonight, pins: @pins }
} else {
  none
}

pub live considered = @proposed else @glimpsed

pub live at_stake: List<Row> = if @considered is some(choice) {
  @tonight.cost(choice).rows
} else {
  []
}

// Other files may read `save`, but app.stet claims that only this writes to it.
fn write_in_diary(change: pure fn(edit Diary)) { @save.write(change) }

pub fn is_allowed(choice: Choice) -> Bool { @tonight.refusal(choice) is none }

// Picking the same mitten again puts it down.
pub fn pick(mitten: Mitten) {
  withdraw()
  @selected = if @selected == mitten { none } else { mitten }
  scroll_to_selected()
}

// This scrolls only as far as it must. The name goes last, so it wins if there isn't room for both.
fn scroll_to_selected() {
  mitten = @selected else return
  pattern = @tonight.pattern(mitten)
  first_choice = pattern.first_where(color => is_allowed(:give_up(mitten, color))) else pattern[0]
  Window.scroll_into_view("stripe-{first_choice.name}")
  Window.scroll_into_view("name-in-hand")
}

pub fn glimpse(choice: Choice?) { @glimpsed = choice }

pub fn propose(choice: Choice) {
  if not is_allowed(choice) { return }
  @proposed = choice
  @selected = choice.payer() else @selected

  // The cost runs from the card's heading down to its outlook.
  Window.scroll_into_view("outlook")
  Window.scroll_into_view("proposal")
}

pub fn suggest() {
  if @best_plan is some(plan) { propose(plan.next_choice()) }
}

fn withdraw() {
  @proposed = none
  @glimpsed = none
  @refused_pin = none
}

// The mitten in hand takes the card's place, and may be one that Suggest picked.
pub fn decline() {
  withdraw()
  scroll_to_selected()
}

pub fn let_go() {
  withdraw()
  @selected = none
}

// Only the button on the cost's card may call this, as app.stet claims. It passes what the card was
// drawn from, which `proposal` may no longer be.
pub fn accept(seen: Proposal) {
  write_in_diary(it => it.choose(seen))
  if seen.choice.payer() is none { let_go() } else { withdraw() }

  // With the panels stacked, the model may have been scrolled out of sight.
  Window.scroll_into_view("stage")
}

pub fn take_back() {
  withdraw()
  seen = @turns
  write_in_diary(it => it.take_back(seen))
}

pub fn change_pins(change: PinChange) {
  seen = @tonight.day
  write_in_diary(it => it.change_pins(change, seen))
  @refused_pin = match change {
    :add(row) if @pins.is_full() and not @pins.has(row) => row
    else => none
  }

  if @refused_pin is not none { Window.scroll_into_view("pin-refused") }
}

pub fn use_earlier_pins(offer: EarlierPins, seen: Day) {
  write_in_diary(it => it.use_earlier_pins(offer, seen))

  // The pins take more room than their offer did.
  Window.scroll_into_view("pinned")
}

// Each night keeps its own progress, so turning to another loses nothing.
pub fn turn_to(day: Day) {
  let_go()
  write_in_diary(it => it.turn_to(day))
}

pub action start_over() {
  skip if running

  seen = @turns
  is_sure = await dialog.confirm(
    "Begin {@tonight.day.title} night again?",
    detail: "Tonight's choices will be gone. Your pins and your best ending are kept.",
    accept: "Begin again",
  )

  if not is_sure { return }
  let_go()
  write_in_diary(it => it.start_over(seen))
}
