// The white card model of the cloakroom, layer by layer.
import extra/zoomable { Zoomable }
import ../play
import ./crossings { CrossingLengths, CrossingLines, PlaceNames }
import ./figure { Figure }
import ./furniture { Furniture }
import ./shell { FarWalls, NearWalls }
import ./strays { Strays }
import ./yarn { Yarn }

pub view Model() {
  <div id="stage" class="stage" class.morning={play.tonight.is_over}>
    <Zoomable label="The model" most={4.0} fills={true}>
      <svg
        class="model"
        viewBox="-275 -200 1035 660"
        role="img"
        aria-label="A white card model of the cloakroom"
      >
        <FarWalls hour={play.tonight.hour}/>
        <Furniture is_radiator_hot={play.tonight.is_radiator_hot()}/>
        <NearWalls/>
        if not play.tonight.is_over { <CrossingLines/> }
        <Yarn turns={play.turns} wool={play.tonight.wool}/>
        <Figure hour={play.tonight.hour}/>
        <PlaceNames/>
        <Strays/>
        if not play.tonight.is_over { <CrossingLengths/> }
      </svg>
    </Zoomable>
    <p class="caption">
      "The cloakroom, {play.tonight.day.title} night"
      if play.turns.is_empty() and play.selected is none { <i>"Pick up a mitten"</i> }
    </p>
  </div>
}
