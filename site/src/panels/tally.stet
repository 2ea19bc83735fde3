// The sum that always comes out the same, with a tick for every row of yarn.
import ../rules/mittens { Row }
import ../rules/wool { Wool }

pub view Tally(wool: Wool) {
  <p id="tally">
    <Term rows={wool.rows(:in_mitten)} label="in mittens"/>
    "+"
    <Term rows={wool.rows(:on_floor)} label="on the floor"/>
    if not wool.rows(:in_twin).is_empty() {
      "+"
      <Term rows={wool.rows(:in_twin)} label="in {mittens.twin_name}"/>
    }
    <span>"= {Row.all.size} rows"</span>
  </p>
}

view Term(rows: List<Row>, label: Str) {
  <span class="term">
    <span class="ticks">
      for row in rows.sorted_by(it => Int(it.color)) key row {
        <i class="wool-{row.color.name}"></i>
      }
    </span>
    "{rows.size} {label}"
  </span>
}
