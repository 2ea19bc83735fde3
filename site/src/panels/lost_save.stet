// The notice that the saved game couldn't be read.
import ../play

pub view LostSave() {
  if play.shows_lost_save {
    <div id="lost-save" class="ominous">
      <p role="alert">"Your saved game couldn't be read, so the week starts afresh."</p>
      <button class="small" on.click={play.dismiss_lost_save()}>"Dismiss"</button>
    </div>
  }
}
