// The notices that the saved game couldn't be read, or that some of tonight couldn't be played.
import ../play
import ../rules/week

pub view SaveNotice() {
  live day = play.tonight.day
  live time = week.clock_time(play.tonight.hour)

  if play.shows_lost_save {
    <Notice on.dismiss={play.dismiss_lost_save()}>
      "Your saved game couldn't be read, so the week starts afresh."
    </Notice>
  } else if play.shows_cut_short {
    <Notice on.dismiss={play.dismiss_cut_short(@day)}>
      "Some of {@day.title}'s saved choices couldn't be played, so it stops at {@time}."
    </Notice>
  }
}

view Notice(children: view(), on.dismiss) {
  <div id="save-notice" class="ominous">
    <p role="alert">children()</p>
    <button class="small" on.click={on.dismiss()}>"Dismiss"</button>
  </div>
}
