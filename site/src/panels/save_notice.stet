// The notices that the saved game couldn't be read, or that some of tonight couldn't be played.
import ../play
import ../rules/week { Day }

var shows_loss = false
var dismissed_cuts = Set<Day>()

// This doesn't follow `is_lost`, which ends as soon as the tab has a new game. If saving that game
// fails, the browser's copy is still unreadable, and the notice has to stay.
task announce_loss {
  restart on play.save.is_unreadable

  @shows_loss = play.save.is_lost
}

pub view SaveNotice() {
  live day = play.tonight.day
  live time = week.clock_time(play.tonight.hour)
  live shows_cut = play.save.diary.is_cut_short() and not @dismissed_cuts.has(@day)

  if @shows_loss {
    <Notice on.dismiss={@shows_loss = false}>
      "Your saved game couldn't be read, so the week starts afresh."
    </Notice>
  } else if @shows_cut {
    <Notice on.dismiss={@dismissed_cuts.add(@day)}>
      "Some of {@day.title}'s saved choices couldn't be played, so it stops at {@time}."
    </Notice>
  }
}

view Notice(children: view(), on.dismiss) {
  <div id="save-notice" class="ominous">
    <p role="alert">children()</p>
    <button class="small" on.click={on.dismiss()}>"Dismiss"</button>
  </div>
}
