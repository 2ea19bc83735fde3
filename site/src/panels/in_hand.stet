// The mitten that has been picked: what it remembers, and what it could do.
import icons { Icon }
import ../play
import ../rules/mittens { Color, Mitten, Row }
import ../rules/room
import ../rules/unravelling
import ./choice_button { ChoiceButton }
import ./matches { Matches }
import ./wording

fn can_act(mitten: Mitten) -> Bool { play.tonight.is_single(mitten) and not play.tonight.is_over }

pub view InHand(mitten: Mitten) {
  <div id="in-hand" class="leaf">
    <hgroup>
      <h2 id="name-in-hand" class="headline">{mitten.title}</h2>
      <p>{wording.whereabouts(play.tonight, mitten)}</p>
    </hgroup>
    <h3>"Remembers, from fingertip to cuff"</h3>
    <div class="stripes">
      for color in Set.of(play.tonight.pattern(mitten)) { <Stripe mitten={mitten} color={color}/> }
    </div>
    if can_act(mitten) {
      <Crossings mitten={mitten}/>
      <Matches mitten={mitten}/>
    }
  </div>
}

view Stripe(mitten: Mitten, color: Color) {
  <div id="stripe-{color.name}" class="stripe wool-{color.name}">
    <ul>
      for row in unravelling.stripe(play.tonight.wool.rows_of(mitten), color) {
        <Memory row={row}/>
      }
    </ul>
    if can_act(mitten) {
      <ChoiceButton
        choice={:give_up(mitten, color)}
        class="give-up small"
        aria-label="Give up the {color.name} stripe"
      >
        "Give up"
      </ChoiceButton>
    }
  </div>
}

view Memory(row: Row) {
  live is_pinned = play.pins.has(row)

  <li class.at-stake={play.at_stake.has(row)}>
    <button
      class="pin plain"
      aria-label="Pin {row.memory}"
      aria-pressed={@is_pinned}
      on.click={play.change_pins(if @is_pinned { :remove(row) } else { :add(row) })}
    >
      <Icon name={icons.pin}/>{row.memory}
    </button>
    if play.refused_pin == row {
      <p id="pin-refused" class="ominous" role="alert">
        "A night can only have seven pins. Remove one first."
      </p>
    }
  </li>
}

view Crossings(mitten: Mitten) {
  <h3>"Snag the cuff, and cross to"</h3>
  <div class="crossings">
    for crossing in room.crossings key (crossing.from, crossing.to) {
      to = crossing.other_end(play.tonight.place_of(mitten)) else continue
      <ChoiceButton choice={:cross(mitten, to)} class="crossing" aria-label="Cross to {to.title}">
        {to.title}
        <small>
          {crossing.rows.with_noun("row", "rows")}
          if play.tonight.would_scorch(mitten, to) { " + 1 scorched" }
        </small>
      </ChoiceButton>
    }
  </div>
}
