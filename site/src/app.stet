// Seven odd mittens have one night to become pairs. README.md says how the code is laid out.
import widgets/dialog
import widgets/tabs
import ./drawing/model { Model }
import ./panels/desk { Desk }
import ./panels/elevations { Elevations }
import ./panels/keys
import ./panels/masthead { Masthead }
import ./panels/talk { Talk }

view Page() {
  <main class="light" on.keydown={keys.press(event)}>
    <Masthead/>
    <tabs.Panel id="week" class="drawing-sheet">
      <Model/>
      <Elevations/>
      <Desk/>
      <Talk/>
    </tabs.Panel>
    <keys.Help/>
    <dialog.ConfirmDialog/>
  </main>
}
