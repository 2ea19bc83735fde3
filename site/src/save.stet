// Keeps the game in the browser, and carries over one that an earlier version saved.
import storage
import ./rules/diary { Diary }

// Both slots have this key, each in its own area of the browser's storage.
const key = "diary"

pub helper saved_game(on.outside_change) {
  // Earlier versions saved here. It's never written, and isn't copied as the page opens, since
  // after a kill there may be later play that isn't back yet.
  live old_slot = storage.slot(key, Diary(), area: :local, on.outside_change: on.outside_change())

  // Stet means :unsent for work that a server doesn't have yet, and so copies it to IndexedDB after
  // every write. Nothing is sent from here, but that copy is what outlasts a killed browser.
  live slot =
    storage.slot(key, @old_slot.value, area: :unsent, on.outside_change: on.outside_change())

  // What this tab has read or played, which it keeps if the save is then damaged. The old save only
  // stands in until there's a new one, whether or not that can be read.
  live game: Diary? = @slot.found else if @slot.is_unreadable { none } else { @old_slot.found }

  pub live diary = @game else Diary()

  // Whether the browser's copy is damaged. The old save stays so for good, and therefore only
  // counts until a new one has been written.
  pub live is_unreadable =
    @slot.is_unreadable or (@old_slot.is_unreadable and (@slot.found is none or @slot.has_failed))

  // The tab has no copy to carry on from either, so the week starts afresh.
  pub live is_lost = @is_unreadable and @game is none

  // This changes the latest save, even if the tab hadn't heard of it.
  pub fn write(change: pure fn(edit Diary)) {
    was_lost = @is_lost
    @old_slot.read_again()
    @slot.read_again()
    starts_afresh = @is_lost

    // If this is the first that the tab knows of the loss, saving over it would hide it.
    if starts_afresh and not was_lost { return }
    @slot.change(it => {
      if starts_afresh { it = Diary() }
      change(edit it)
    })
  }
}
