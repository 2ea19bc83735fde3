import ./drawing/model { Model }
import ./panels/desk { Desk }
import ./panels/elevations { Elevations }
import ./panels/talk { Talk }
import ./play
import ./rules/week

view Page() {
  <main class="light">
    <header id="masthead">
      <h1>"Unravel Until We Match"</h1>
      <p id="clock">{week.clock_time(play.tonight.hour)}</p>
    </header>
    <Model/>
    <Elevations/>
    <Desk/>
    <Talk/>
  </main>
}
