import ./drawing/model { Model }
import ./panels/elevations { Elevations }
import ./rules/night { Night }

view Page() {
  <main class="light">
    <h1>"Unravel Until We Match"</h1>
    <div class="stage"><Model night={Night(:monday)}/></div>
    <Elevations night={Night(:monday)}/>
  </main>
}
