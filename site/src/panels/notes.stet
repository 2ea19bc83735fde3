// The rules, set out like the general notes on a drawing.
import ../rules/week { Day }

pub view Notes(day: Day) {
  <div class="leaf">
    <h2 class="headline">
      "At seven the caretaker throws out every single mitten. Pairs are kept."
    </h2>
    <h3>"General notes"</h3>
    <ol>
      <li>"A " <b>"pair"</b> " is two mittens in one place that match row for row."</li>
      <li>
        "In an hour, one mitten can "
        <b>"give up a stripe"</b>
        ", or "
        <b>"cross"</b>
        " a marked line by paying out that many rows from its cuff."
      </li>
      <li>
        "Each row is a " <b>"memory"</b> ". Keep as many as you can. A mitten needs at least two."
      </li>
      <li>
        "The "
        <b>"radiator"</b>
        " is a short cut, but until {week.clock_time(day.cools_at)} it scorches off the fingertip too."
      </li>
      <li>
        "Seven is odd. At the basket, one mitten can "
        <b>"knit a twin"</b>
        ", if the floor has its colors."
      </li>
    </ol>
  </div>
}
