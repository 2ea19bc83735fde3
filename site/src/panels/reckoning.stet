// What a proposed choice would cost, shown before it's made.
import ../play
import ../rules/night { Choice, Cost, Night }
import ../rules/planner
import ../rules/week
import ../story/memories
import ./wording

// With the panels stacked, the model may have been scrolled out of sight.
fn accept(choice: Choice, night: Night) {
  play.confirm(choice, night)
  Window.scroll_into_view("stage")
}

pub view Reckoning(choice: Choice, night: Night) {
  live cost = night.cost(choice)
  live after = night.after([choice])

  <div id="reckoning" class="leaf" role="group" aria-label="The cost" tabindex="-1" autofocus>
    <h2 id="proposal" class="headline">{wording.describe(choice)}</h2>
    <h3 id="price">{wording.price(@cost)}</h3>
    <Caveat choice={choice} night={night} cost={@cost}/>
    if not @cost.rows.is_empty() {
      <ul aria-label="What would be forgotten">
        for row in @cost.rows {
          <li class="wool-{row.color.name}"><b>{row.memory}</b><q>{memories.telling(row)}</q></li>
        }
      </ul>
    }
    if @after is some(after) { <Outlook night={after} cost={@cost}/> }
    <div class="answers">
      <AcceptButton choice={choice} night={night}/>
      <button on.click={play.decline()}>"Not yet"</button>
    </div>
  </div>
}

view AcceptButton(choice: Choice, night: Night) {
  <button class="primary" on.click={accept(choice, night)}>{wording.confirmation(choice)}</button>
}

view Caveat(choice: Choice, night: Night, cost: Cost) {
  match choice {
    :cross(mitten, to) if night.would_scorch(mitten, to) => <p id="caveat">
      "The radiator is hot until {week.clock_time(night.day.cools_at)}, and will scorch off the fingertip too."
    </p>
    :pair(_, _) => <p id="caveat">
      "They'll both be kept, and neither will move or unravel again."
    </p>
    :knit_twin(_) => <p id="caveat">
      "It takes {cost.yarn.size} rows of yarn off the floor. The needles can only be used once."
    </p>
    else => {}
  }
}

view Outlook(night: Night, cost: Cost) {
  live is_hopeful = planner.best_plan(night, planner.rescues(night), play.pins) is not none

  <p id="outlook" class.ominous={not @is_hopeful}>
    if night.singles().is_empty() {
      "All seven will be kept."
    } else if not cost.thrown_out.is_empty() {
      "{wording.names(cost.thrown_out)} will be thrown out."
    } else if @is_hopeful {
      "All seven can still be saved after this."
    } else {
      "After this, there's no way to save all seven."
    }
  </p>
}
