// How the night came out.
import ../drawing/knitting { Knitted }
import ../play
import ../rules/mittens { Mitten, Row, twin_name }
import ../rules/night { Night }
import ../rules/solutions
import ../rules/standing
import ../rules/week { Day }
import ../story/hours
import ./pinned { PinList }
import ./wording

pub view Morning(night: Night) {
  <div id="morning" class="leaf">
    <h2 class="headline">
      match night.singles() {
        [] => "All seven were kept."
        [mitten] => "{mitten.title} was thrown out."
        else => "{wording.names(night.singles())} were thrown out."
      }
    </h2>
    <div class="pairs">
      for mitten in Mitten.all {
        rows = night.wool.rows_of(mitten)
        match night.company_of(mitten) {
          :paired(other) if Int(mitten) < Int(other) => <Pair
            label="{mitten.title} & {other.title}"
            left={rows}
            right={night.wool.rows_of(other)}
          />
          :twinned => <Pair label="{mitten.title} & {twin_name}" left={rows} right={night.twin}/>
          else => {}
        }
      }
    </div>
    <PinList/>
    <Score night={night}/>
    if night.singles().is_empty() and Day.all.get(Int(night.day) + 1) is some(next) {
      <button class="primary" on.click={play.turn_to(next)}>"On to {next.title} night"</button>
    }
  </div>
}

view Pair(label: Str, left: List<Row>, right: List<Row>) {
  <figure>
    <svg viewBox="-88 -104 176 122" aria-hidden="true">
      <g transform="scale(-1 1) translate(35 0) rotate(-6) translate(0 {-knitting.height_of(left)})">
        <Knitted rows={left}/>
      </g>
      <g transform="translate(35 0) rotate(-6) translate(0 {-knitting.height_of(right)})">
        <Knitted rows={right}/>
      </g>
    </svg>
    <figcaption>{label}</figcaption>
  </figure>
}

view Score(night: Night) {
  live kept = night.memories_saved()
  live names =
    hours.childrens_names.count(row => night.wool.remembers(row) and not night.is_single(row.owner))
  live most = solutions.most_memories(night.day)

  <p id="score">
    "{@kept} of {Row.all.size} memories came through, with {@names} of the 7 children's names. "
    if not night.singles().is_empty() {
      "There is a way to save everyone."
    } else if not play.pins.rows.is_empty() {
      match standing.verdict_on(night, play.pins) {
        :best => "No ending from dusk was better for these pins."
        :fewer_memories(
          best
        ) => "An ending from dusk was better for these pins: it kept the same ones, with {best} memories."
        :worse_pins => "An ending from dusk was better for these pins."
      }
    } else if @kept < @most {
      "It can be done with {@most} kept."
    } else {
      "Nobody could have saved them all and kept more."
    }
  </p>
}
