// What a proposed choice would cost, shown before it's made.
import icons { Icon }
import ../play
import ../rules/diary { Proposal }
import ../rules/mittens { Row }
import ../rules/night { Choice, Cost, Night }
import ../rules/pins { Pins }
import ../rules/planner
import ../rules/rescues
import ../rules/standing
import ../rules/week
import ../story/memories
import ./press_guard { press_guard }
import ./wording

pub view Reckoning(proposal: Proposal) {
  live cost = proposal.night.cost(proposal.choice)
  live after = proposal.night.after([proposal.choice])
  live guard = press_guard(proposal)

  <div
    id="reckoning"
    class="leaf"
    role="group"
    aria-label="The cost"
    tabindex="-1"
    autofocus
    on.pointerdown={@guard.note(event)}
  >
    <h2 id="proposal" class="headline">{wording.describe(proposal.choice)}</h2>
    <h3 id="price">{wording.price(@cost)}</h3>
    <Caveat choice={proposal.choice} night={proposal.night} cost={@cost}/>
    if not @cost.rows.is_empty() {
      <ul aria-label="What would be forgotten">
        for row in @cost.rows {
          <li class="wool-{row.color.name}">
            if proposal.pins.has(row) {
              <strong class="pinned"><Icon name={icons.pin}/>"Pinned "</strong>
            }
            <b>{row.memory}</b>
            <q>{memories.telling(row)}</q>
          </li>
        }
      </ul>
    }
    if @after is some(after) {
      <Outlook before={proposal.night} after={after} cost={@cost} pins={proposal.pins}/>
    }
    <div class="answers">
      <AcceptButton proposal={proposal} guard={@guard}/>
      <button on.click={play.decline()}>"Not yet"</button>
    </div>
  </div>
}

view AcceptButton(proposal: Proposal, guard: press_guard) {
  action press(click: PointerEvent) {
    restart if running

    if await guard.allows(click) { play.accept(proposal) }
  }

  // Stet's own guard against a double press could drop one that has to count.
  <button class="primary" data-allow-double-press="" on.click={press(event)}>
    {wording.confirmation(proposal.choice)}
  </button>
}

view Caveat(choice: Choice, night: Night, cost: Cost) {
  match choice {
    :cross(mitten, to) if night.would_scorch(mitten, to) => <p id="caveat">
      "The radiator is hot until {week.clock_time(night.day.cools_at)}, and will scorch off the fingertip too."
    </p>
    :pair(_, _) => <p id="caveat">
      "They'll both be kept, and neither will move or unravel again."
    </p>
    :knit_twin(_) => <p id="caveat">
      "It takes {cost.yarn.size} rows of yarn off the floor. The needles can only be used once."
    </p>
    else => {}
  }
}

view Outlook(before: Night, after: Night, cost: Cost, pins: Pins) {
  live best = planner.best_plan(after, rescues.possible_in(after), pins)
  live is_hopeful = @best is not none

  if play.best_plan is some(had) and @best is some(left) {
    <PinsLost
      label="Out of reach after this"
      rows={standing.put_out_of_reach(pins, before, had, after, left)}
    />
    <p id="ending-after">
      if left.memories == had.memories {
        "The best ending stays at {had.memories} memories."
      } else {
        "The best ending goes from {had.memories} to {left.memories} memories."
      }
    </p>
  }
  <PinsLost
    label="Thrown out with the mittens"
    rows={pins.rows.filter(row => after.wool.remembers(row) and cost.thrown_out.has(row.owner))}
  />
  <p id="outlook" class.ominous={not @is_hopeful}>
    if after.singles().is_empty() {
      "All seven will be kept."
    } else if not cost.thrown_out.is_empty() {
      "{wording.names(cost.thrown_out)} will be thrown out."
    } else if @is_hopeful {
      "All seven can still be saved after this."
    } else {
      "After this, there's no way to save all seven."
    }
  </p>
}

view PinsLost(label: Str, rows: List<Row>) {
  if not rows.is_empty() {
    <p class="pins-lost ominous"><Icon name={icons.pin}/>"{label}: {wording.quoted(rows)}."</p>
  }
}
