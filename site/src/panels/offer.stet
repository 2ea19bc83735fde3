import ../play
import ../rules/night { Choice }

// A button that proposes a choice. Resting the pointer on it marks the rows at stake.
pub view Offer(choice: Choice, children: view(), ...button) {
  <button
    disabled={not play.is_allowed(choice)}
    on.click={play.propose(choice)}
    on.pointerenter={if play.is_allowed(choice) { play.glimpse(choice) }}
    on.pointerleave={play.glimpse(none)}
    ...
  >
    children()
  </button>
}
