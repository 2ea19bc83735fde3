// The best ending that's still open, and how each pin stands, or else an earlier night's pins.
import icons { Icon }
import ../play
import ../rules/diary { EarlierPins }
import ../rules/mittens { Row }
import ../rules/standing { Standing, standing_of }
import ../rules/week { Day }

table label(standing: Standing, is_morning: Bool) -> Str {
  :safe         | false => "safe"
  :safe         | true  => "came through"
  :can_be_kept  | _     => "can be kept"
  :out_of_reach | false => "out of reach"
  :out_of_reach | true  => "thrown out"
  :forgotten    | _     => "forgotten"
}

// Once a row has been unravelled tonight, nothing here may say which it was.
fn name_of(row: Row) -> Text {
  if play.tonight.wool.remembers(row) { row.memory } else { "Something of {row.owner.title}'s" }
}

pub view Pinned() {
  <section id="pinned" aria-label="Pins" tabindex="-1">
    <p id="best-ending" role="status">
      if play.best_plan is some(plan) {
        "The best ending has " <b>"{plan.memories} memories"</b> "."
      } else {
        "No ending saves all seven now."
      }
    </p>
    if play.pins.rows.is_empty() {
      <p class="muted">"Pin a memory in a mitten's list to put it first."</p>
    }
    if play.earlier_pins is some(offer) { <PinOffer offer={offer} day={play.tonight.day}/> }
    <PinList/>
  </section>
}

view PinOffer(offer: EarlierPins, day: Day) {
  <div id="pin-offer" role="group" aria-labelledby="pin-offer-heading">
    <h3 id="pin-offer-heading">"{offer.day.title}'s pins, dearest first"</h3>
    // Below seven memories, this would be out of sight in a short window.
    <button class="small" on.click={play.use_earlier_pins(offer, day)}>
      "Use {offer.day.title}'s pins"
    </button>
    <ol>
      for i, row in offer.pins.rows key row {
        <li class.is-forgotten={not play.tonight.wool.remembers(row)}>
          <span class="place">"{i + 1}"</span>
          <span class="name">{name_of(row)}</span>
        </li>
      }
    </ol>
  </div>
}

pub view PinList() {
  if not play.pins.rows.is_empty() {
    <h3>"Pins, dearest first"</h3>
    // This takes the focus from a button that goes, when its pin is removed or reaches the top.
    <ol id="pins" tabindex="-1">
      for i, row in play.pins.rows key row { <Pin row={row} place={i + 1}/> }
    </ol>
  }
}

view Pin(row: Row, place: Int) {
  live standing = standing_of(row, play.tonight, play.best_plan)
  live name = name_of(row)

  <li class="is-{@standing.name}">
    <span class="place">"{place}"</span>
    <span class="words">
      <span class="name">{@name}</span>
      <small>
        if @standing != :forgotten { "{row.owner.title} · " }
        <b class="standing">{label(@standing, play.tonight.is_over)}</b>
      </small>
    </span>
    if place > 1 {
      <button
        class="icon ghost small"
        aria-label="Move up pin {place}, {@name}"
        on.click={play.change_pins(:move_up(row))}
      >
        <Icon name={icons.arrow_up}/>
      </button>
    }
    <button
      class="icon ghost small"
      aria-label="Remove pin {place}, {@name}"
      on.click={play.change_pins(:remove(row))}
    >
      <Icon name={icons.x}/>
    </button>
  </li>
}
