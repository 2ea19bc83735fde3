import ./panels/elevations { Elevations }
import ./rules/night { Night }

view Page() {
  <main class="light">
    <h1>"Unravel Until We Match"</h1>
    <Elevations night={Night(:monday)}/>
  </main>
}
