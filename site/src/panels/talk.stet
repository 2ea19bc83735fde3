// The conversation, set out like a play.
import ../play
import ../rules/mittens { Row, twin_name }
import ../rules/week
import ../story/lines { Line }
import ../story/scenes { Scene }
import ./wording

pub view Talk() {
  live conversation = scenes.conversation(play.turns, play.tonight.wool)

  // A scene is read from its top, so the panel scrolls to there and not to its very end.
  task show_latest_scene {
    // A new pin takes room from this panel, which could push the scene out of sight.
    restart on play.tonight, play.pins.rows.size

    await next_draw()
    if Window.matches_media("(max-width: 1080px)") {
      // With the panels stacked, the latest scene comes first.
      Window.scroll("talk", 0, 0)
    } else {
      Window.scroll_to("scene-{play.turns.size}")
    }
  }

  <section id="talk" role="log" aria-label="Overheard" tabindex="0">
    <div class="scenes">
      for i, scene in @conversation key i { <Passage id="scene-{i}" scene={scene}/> }
    </div>
  </section>
}

view Passage(scene: Scene, ...article) {
  <article class="scene" ...>
    <h2>
      <b>{week.clock_time(scene.hour)}</b>
      if scene.choice is some(choice) { " {wording.describe(choice)}" } else { " Overheard" }
    </h2>
    for i, line in scene.lines key i {
      <div class="line" style.animation-delay="{i * 140}ms"><Speech line={line}/></div>
    }
  </article>
}

view Speech(line: Line) {
  if line.speaker() is some(mitten) {
    <Speaker name={mitten.title} rows={play.tonight.wool.rows_of(mitten)}/>
  }
  match line {
    :direction(words) => <i class="direction">{words}</i>
    :twin_remark(words) => {
      <Speaker name={twin_name} rows={play.tonight.twin}/>
      <span>{words}</span>
    }
    :gap(row) => <span class="gap wool-{row.color.name}">{line.words()}</span>
    :rubbed_out(row) => <svg
      class="rubbed-out wool-{row.color.name}"
      viewBox="0 0 160 14"
      role="img"
      aria-label="Something since forgotten"
    >
      <path d="M2 10 {"c9 2 15 -8 9 -8 s0 10 10 8 ".repeat(8)}"/>
    </svg>
    else => <span>{line.words()}</span>
  }
}

view Speaker(name: Str, rows: List<Row>) {
  <span class="likeness">
    for row in rows key row { <i class="wool-{row.color.name}"></i> }
  </span>
  <b class="speaker">"{name} "</b>
}
