// The row of side elevations under the model.
import ../drawing/elevation { Elevation }
import ../play
import ../rules/mittens { Mitten, Row }
import ./tally { Tally }
import ./wording

pub view Elevations() {
  <section id="elevations" aria-label="Side elevations">
    <header><h2>"Side elevations"</h2><Tally wool={play.tonight.wool}/></header>
    <div class="lineup">
      for mitten in Mitten.all { <Stray mitten={mitten}/> }
      <Twin/>
    </div>
  </section>
}

fn describe(row: Row) -> Text {
  if play.pins.has(row) { "pinned {row.color.name}" } else { row.color.name }
}

view Stray(mitten: Mitten) {
  live rows = play.tonight.wool.rows_of(mitten)

  <button
    id="elevation-{mitten.name}"
    class="elevation plain"
    aria-label={mitten.title}
    aria-description={@rows.map(row => describe(row)).join(", ")}
    aria-pressed={play.selected == mitten}
    on.click={play.pick(mitten)}
  >
    <Elevation rows={@rows} at_stake={play.at_stake} pinned={play.pins.rows}/>
    <b>{mitten.title}</b>
    <small class="whereabouts">{wording.whereabouts(play.tonight, mitten)}</small>
  </button>
}

view Twin() {
  <div id="elevation-twin" class="elevation">
    <Elevation rows={play.tonight.twin}/>
    if play.tonight.twinned() is some(mitten) {
      <b>{mittens.twin_name}</b>
      <small class="whereabouts">"with {mitten.title}"</small>
    } else {
      <b class="muted">"An eighth"</b>
      <small class="whereabouts">
        if play.tonight.is_over { "never knitted" } else { "not yet knitted" }
      </small>
    }
  </div>
}
