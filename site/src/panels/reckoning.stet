// What a proposed choice would cost, shown before it's made.
import icons { Icon }
import ../play
import ../rules/mittens { Row }
import ../rules/night { Choice, Cost, Night }
import ../rules/pins { Pins }
import ../rules/planner
import ../rules/standing
import ../rules/week
import ../story/memories
import ./wording

// With the panels stacked, the model may have been scrolled out of sight.
fn accept(choice: Choice, night: Night, pins: Pins) {
  play.confirm(choice, night, pins)
  Window.scroll_into_view("stage")
}

pub view Reckoning(choice: Choice, night: Night, pins: Pins) {
  live cost = night.cost(choice)
  live after = night.after([choice])

  // This is heard on the whole card, since a finger that lands beside a button may still click it.
  var pressed_at: F64? = none

  <div
    id="reckoning"
    class="leaf"
    role="group"
    aria-label="The cost"
    tabindex="-1"
    autofocus
    on.pointerdown={@pressed_at = event.time_stamp}
  >
    <h2 id="proposal" class="headline">{wording.describe(choice)}</h2>
    <h3 id="price">{wording.price(@cost)}</h3>
    <Caveat choice={choice} night={night} cost={@cost}/>
    if not @cost.rows.is_empty() {
      <ul aria-label="What would be forgotten">
        for row in @cost.rows {
          <li class="wool-{row.color.name}">
            if pins.has(row) {
              <strong class="pinned"><Icon name={icons.pin}/>"Pinned "</strong>
            }
            <b>{row.memory}</b>
            <q>{memories.telling(row)}</q>
          </li>
        }
      </ul>
    }
    if @after is some(after) {
      <Outlook before={night} night={after} cost={@cost} pins={pins}/>
    }
    <div class="answers">
      <AcceptButton choice={choice} night={night} pins={pins} pressed_at={@pressed_at}/>
      <button on.click={play.decline()}>"Not yet"</button>
    </div>
  </div>
}

// This covers the way from a drawn frame to the screen, and the rest of a double tap.
const settling_ms = 300.0

// It goes by when a press happened, since a slow page may only hear of it after drawing the card.
view AcceptButton(choice: Choice, night: Night, pins: Pins, pressed_at: F64?) {
  var ready_at: F64? = none

  task settle {
    restart on night, pins

    @ready_at = none

    // A frame's time is from before its work, so only the second tells when the card was drawn.
    _ = await Window.next_frame()
    @ready_at = await Window.next_frame() + settling_ms
  }

  action accept_if_seen(began: F64) {
    restart if running

    // A page that stalls after drawing the card can hear a press before that second frame.
    await until @ready_at is not none
    if @ready_at is some(ready) and began >= ready { accept(choice, night, pins) }
  }

  fn press(click: PointerEvent) {
    is_by_keyboard = click.click_count == 0
    if is_by_keyboard {
      accept(choice, night, pins)
    } else if pressed_at is some(began) {
      accept_if_seen(began)
    }
  }

  // Stet's own guard against a double press could drop one that has to count.
  <button class="primary" data-allow-double-press="" on.click={press(event)}>
    {wording.confirmation(choice)}
  </button>
}

view Caveat(choice: Choice, night: Night, cost: Cost) {
  match choice {
    :cross(mitten, to) if night.would_scorch(mitten, to) => <p id="caveat">
      "The radiator is hot until {week.clock_time(night.day.cools_at)}, and will scorch off the fingertip too."
    </p>
    :pair(_, _) => <p id="caveat">
      "They'll both be kept, and neither will move or unravel again."
    </p>
    :knit_twin(_) => <p id="caveat">
      "It takes {cost.yarn.size} rows of yarn off the floor. The needles can only be used once."
    </p>
    else => {}
  }
}

// `night` is as the choice would leave it.
view Outlook(before: Night, night: Night, cost: Cost, pins: Pins) {
  live best = planner.best_plan(night, planner.rescues(night), pins)
  live is_hopeful = @best is not none

  if play.best_plan is some(had) and @best is some(left) {
    <PinsLost
      label="Out of reach after this"
      rows={standing.put_out_of_reach(pins, before, had, night, left)}
    />
    <p id="ending-after">
      if left.memories == had.memories {
        "The best ending stays at {had.memories} memories."
      } else {
        "The best ending goes from {had.memories} to {left.memories} memories."
      }
    </p>
  }
  <PinsLost
    label="Thrown out with the mittens"
    rows={pins.rows.filter(row => night.wool.remembers(row) and cost.thrown_out.has(row.owner))}
  />
  <p id="outlook" class.ominous={not @is_hopeful}>
    if night.singles().is_empty() {
      "All seven will be kept."
    } else if not cost.thrown_out.is_empty() {
      "{wording.names(cost.thrown_out)} will be thrown out."
    } else if @is_hopeful {
      "All seven can still be saved after this."
    } else {
      "After this, there's no way to save all seven."
    }
  </p>
}

view PinsLost(label: Str, rows: List<Row>) {
  if not rows.is_empty() {
    <p class="pins-lost ominous"><Icon name={icons.pin}/>"{label}: {wording.quoted(rows)}."</p>
  }
}
