// Who the picked mitten could still be made to match, and what the two would be left with.
import ../play
import ../rules/matching
import ../rules/mittens { Color, Mitten }
import ../rules/rescues { Partner, Rescue }
import ../rules/twin_yarn
import ./wording

fn matches_for(mitten: Mitten) -> List<Rescue> {
  partners =
    Mitten.all.filter(other => other != mitten).map(other => Partner.stray(other)) + [:twin]
  partners
    .filter_map(
      partner => matching.closest_match(play.tonight, play.rescues, mitten, partner, play.pins)
    )
    .sorted_by(rescue => (-rescue.pattern.size, rescue.route.hours_on_clock(play.tonight)))
}

fn partner_name(rescue: Rescue, mitten: Mitten) -> Text {
  partner = rescue.partner_of(mitten) else panic("the match is another mitten's")
  match partner {
    :stray(other) => other.title
    :twin => "A twin"
  }
}

pub view Matches(mitten: Mitten) {
  live found = matches_for(mitten)

  <h3>"Could match, at best"</h3>
  if @found.is_empty() { <p>"Nobody, in the time that's left."</p> }
  <ul id="matches">
    for rescue in @found key partner_name(rescue, mitten) {
      <li>
        <span>"{partner_name(rescue, mitten)} "</span>
        <span
          class="swatch"
          role="img"
          aria-label={rescue.pattern.map(color => color.name).join(", ")}
        >
          for i, color in rescue.pattern key i { <i class="wool-{color.name}"></i> }
        </span>
        <Figures rescue={rescue}/>
        <Losses rescue={rescue}/>
      </li>
    }
  </ul>
  if @found.first_where(it => it.partner is :twin) is some(rescue) {
    <Lacking pattern={rescue.pattern}/>
  }
}

view Figures(rescue: Rescue) {
  live hours = rescue.route.hours_on_clock(play.tonight)
  live waiting = rescue.route.hours_waiting(play.tonight)

  <small>
    "{rescue.pattern.size} rows, "
    if @hours == 0 { "ready now" } else { "in {@hours} h" }
    if @waiting > 0 { ", " }
  </small>
  if @waiting > 0 {
    <small class="waiting">"of which {@waiting.with_noun("is", "are")} waiting"</small>
  }
}

view Losses(rescue: Rescue) {
  live rows = play.pins.rows.filter(row => rescue.own_losses().has(row))

  if not @rows.is_empty() {
    <small class="losses">" Loses {wording.quoted(@rows)}"</small>
  }
}

view Lacking(pattern: List<Color>) {
  live rows = twin_yarn.lacking(play.tonight, pattern)
  live lacking = Set.of(@rows).keys().map(color => "{@rows.count(it => it == color)} {color.name}")

  if not @lacking.is_empty() {
    <p id="lacking" class="muted">
      "For a twin, the floor still needs {wording.listed(@lacking)}."
    </p>
  }
}
