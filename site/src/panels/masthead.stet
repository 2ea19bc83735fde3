// The title, the week, and a scale bar of the night's hours.
import icons { Icon }
import widgets/tabs
import ../play
import ../rules/week { Day, last_hour }
import ./keys

pub view Masthead() {
  <header id="masthead">
    <h1>"Unravel Until We Match"</h1>
    <div class="time">
      <b id="clock">{week.clock_time(play.tonight.hour)}</b>
      <span class="scale-bar">
        for hour in 0..last_hour { <i class.spent={hour < play.tonight.hour}></i> }
      </span>
      <span id="hours-left">"{play.tonight.hours_left().with_noun("hour", "hours")} left"</span>
    </div>
    <tabs.Tabs
      id="week"
      aria-label="Nights"
      items={Day.all}
      selected={play.tonight.day}
      on.select={play.turn_to(value)}
    >
      view label(day) {
        {day.title.first_bytes(3)}
        if play.records.get(day) is some(memories) {
          <sup title="The most memories kept with all seven saved">" {memories}"</sup>
        }
      }
    </tabs.Tabs>
    <button class="icon ghost" aria-label="How to play" on.click={keys.show_help()}>
      <Icon name={icons.circle_question_mark}/>
    </button>
  </header>
}
