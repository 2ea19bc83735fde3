// The panel where choices are made.
import icons { Icon }
import ../play
import ./choice_button { ChoiceButton }
import ./in_hand { InHand }
import ./morning { Morning }
import ./notes { Notes }
import ./reckoning { Reckoning }
import ./wording

pub view Desk() {
  <section id="desk" aria-label="Choices" tabindex="-1">
    <div class="papers">
      if play.proposal is some(proposal) {
        <Reckoning key={wording.describe(proposal.choice)} proposal={proposal}/>
      } else if play.shows_morning {
        <Morning night={play.tonight}/>
      } else {
        if play.best_plan is none and not play.tonight.is_over {
          <p id="too-late" class="ominous">
            "It's too late to save all seven, unless you take something back."
          </p>
        }
        <Openings/>
        if play.selected is some(mitten) {
          <InHand mitten={mitten}/>
        } else {
          <Notes day={play.tonight.day}/>
          if play.turns.is_empty() { <p class="prompt">"Pick a mitten to begin."</p> }
        }
      }
    </div>
    <footer>
      <ChoiceButton choice={:wait} class="small">
        <Icon name={icons.hourglass}/>"Wait an hour"
      </ChoiceButton>
      <button
        class="small"
        disabled={play.best_plan is none or play.tonight.is_over}
        on.click={play.suggest()}
      >
        <Icon name={icons.lightbulb}/>"Suggest"
      </button>
      <button class="small" disabled={play.turns.is_empty()} on.click={play.take_back()}>
        <Icon name={icons.undo_2}/>"Take back"
      </button>
      <button class="small" disabled={play.turns.is_empty()} on.click={play.start_over()}>
        <Icon name={icons.rotate_ccw}/>"Start over"
      </button>
    </footer>
  </section>
}

// Whatever can be done at once and for nothing comes first, so that it isn't missed.
view Openings() {
  live pairings = play.tonight.pairings()
  live is_all_done =
    play.tonight.singles().is_empty() or (play.best_plan is none and @pairings.is_empty())

  for choice in @pairings key wording.describe(choice) {
    <ChoiceButton choice={choice} class="primary">{wording.describe(choice)}</ChoiceButton>
  }
  if @is_all_done and play.is_allowed(:end_night) {
    <ChoiceButton
      choice={:end_night}
      class.primary={play.best_plan is not none or play.tonight.hours_left() == 0}
    >
      "Lie still for the caretaker"
    </ChoiceButton>
  }
}
