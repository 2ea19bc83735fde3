// The row of side elevations under the model.
import ../drawing/elevation { Elevation }
import ../rules/mittens { Mitten }
import ../rules/night { Night }

pub view Elevations(night: Night) {
  <section aria-label="Side elevations">
    <header><h2>"Side elevations"</h2></header>
    <div class="lineup">
      for mitten in Mitten.all {
        <div class="elevation" id="elevation-{mitten.name}">
          <Elevation rows={night.wool.rows_of(mitten)}/>
          <b>{mitten.title}</b>
          <small class="whereabouts">{night.place_of(mitten).title}</small>
        </div>
      }
    </div>
  </section>
}
