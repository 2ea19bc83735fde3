// Keeps a tap or click from accepting a card that wasn't yet on the screen. It goes by when a press
// began, since a slow page may only hear of it after drawing the card.
import ../rules/diary { Proposal }

// This covers the way from a drawn frame to the screen, and the rest of a double tap.
const settling_ms = 300.0

pub helper press_guard(proposal: Proposal) {
  var pressed_at: F64? = none
  var ready_at: F64? = none

  task settle {
    restart on proposal

    @ready_at = none

    // A frame's time is from before its work, so only the second tells when the card was drawn.
    _ = await Window.next_frame()
    @ready_at = await Window.next_frame() + settling_ms
  }

  // Call this for a press anywhere on the card, since a finger beside a button may still click it.
  pub fn note(press: PointerEvent) { @pressed_at = press.time_stamp }

  pub fn allows(click: PointerEvent) -> Bool {
    is_by_keyboard = click.click_count == 0
    if is_by_keyboard { return true }
    began = @pressed_at else return false

    // A page that stalls after drawing the card can hear a press before that second frame.
    await until @ready_at is not none
    @ready_at is some(ready) and began >= ready
  }
}
