// The white card model of the cloakroom, with the mittens in it.
import ../rules/mittens { Mitten }
import ../rules/night { Night }
import ./figure { Figure }
import ./furniture { Furniture }
import ./knitting { Knitted }
import ./projection { perch }
import ./shell { FarWalls, NearWalls }

const mitten_scale = 0.62

pub view Model(night: Night) {
  <svg
    class="model"
    viewBox="-275 -200 1035 675"
    role="group"
    aria-label="A card model of the cloakroom"
  >
    <FarWalls hour={night.hour}/>
    <Furniture is_radiator_hot={night.is_radiator_hot()}/>
    <NearWalls/>
    <Figure hour={night.hour}/>
    for mitten in Mitten.all {
      rows = night.wool.rows_of(mitten)
      <g transform="translate({perch(night.place_of(mitten)).text()}) scale({mitten_scale}) translate(0 {-knitting.height_of(rows)})">
        <Knitted rows={rows}/>
      </g>
    }
  </svg>
}
