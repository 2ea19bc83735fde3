import ../play
import ../rules/night { Choice }

// A button that proposes a choice. Moving the pointer over it marks the rows at stake. That takes a
// move, since one of these often appears under a pointer that has just answered a question.
pub view ChoiceButton(choice: Choice, children: view(), ...button) {
  <button
    disabled={not play.is_allowed(choice)}
    on.click={play.propose(choice)}
    on.pointermove={if play.is_allowed(choice) { play.glimpse(choice) }}
    on.pointerleave={play.glimpse(none)}
    ...
  >
    children()
  </button>
}
