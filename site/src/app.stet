// Seven odd mittens have one night to become pairs. README.md says how the code is laid out.
import widgets/dialog
import widgets/shortcuts
import widgets/tabs
import ./drawing/model { Model }
import ./panels/desk { Desk }
import ./panels/elevations { Elevations }
import ./panels/keys
import ./panels/masthead { Masthead }
import ./panels/pinned { Pinned }
import ./panels/reckoning { Reckoning }
import ./panels/save_notice { SaveNotice }
import ./panels/talk { Talk }
import ./play
import ./rules/diary { Diary }

// No button, key or task makes a choice, except on the card that shows its cost.
claim never uses Diary.choose except [Reckoning]

// That would let anything on the card make one, so this narrows it to one button. It isn't enough
// by itself, since the button could then be drawn somewhere that shows no cost.
claim never uses Diary.choose except [reckoning.AcceptButton]

// Nor can one press that button for the player, or go around the diary with a save of its own.
claim never uses Window.click_match except [shortcuts.Sheet]
claim never uses Storage.set except [play.write_in_diary]

// An earlier night's pins are only ever used from their offer.
claim never uses Diary.use_earlier_pins except [pinned.PinOffer]

view Page() {
  <main class="light" on.keydown={keys.press(event)}>
    <Masthead/>
    <SaveNotice/>
    <tabs.Panel id="week" class="drawing-sheet">
      <Model/>
      <Elevations/>
      <Desk/>
      // The morning's report lists the pins itself.
      if not play.shows_morning { <Pinned/> }
      <Talk/>
    </tabs.Panel>
    <keys.Help/>
    <dialog.ConfirmDialog/>
  </main>
}
