// app.stet claims that only one button makes a choice. These press everything to see that it's so,
// and that the choice is the one on the card. They find the buttons, so a new one is pressed too.
import test_tabs { BrowserTab, css, open_tab, wait }
import ./helpers { controls_in, press_control }
import ./rules/solutions { solution }
import ./save_helpers { choices_saved, play_unheard, put_save, resume, saved }

with test_tabs

// Each of these leads up to a different kind of choice.
type Stage = crossing | stripe | pair | twin | all_safe | too_late | morning

table leading_to(stage: Stage) -> List<Choice> {
  :crossing => solution(:monday)[..10]
  :stripe   => solution(:monday)[..11]
  :pair     => solution(:monday)[..12]
  :twin     => solution(:monday)[..13]
  :all_safe => solution(:monday)
  :too_late => List.filled(11, Choice.wait)
  :morning  => solution(:monday) + [:end_night]
}

const choosing_stages: List<Stage> = Stage.all.filter(stage => stage != :morning)

type Desk = clear | mitten_in_hand | cost_on_show

fn set_up(tab: BrowserTab, stage: Stage, desk: Desk) {
  // The pins bring their own buttons.
  resume(tab, :monday, leading_to(stage), pins: [:sandwich, :hospital])
  for _ in 0..3 { tab.press("escape") }

  match desk {
    :clear => {}
    :mitten_in_hand => tab.press("a")
    :cost_on_show => {
      tab.press(if stage == :too_late { "w" } else { "s" })
      helpers.read_card()
    }
  }
}

test "no button moves the night on, except the one that accepts the cost on show" {
  set_time_limit(300s)
  (stage, desk) = (each(Stage.all), each(Desk.all))
  tab = open_tab("/")
  set_up(tab, stage, desk)
  (before, screen, card) = (choices_saved(tab), tab.screen(), tab.texts(css("#reckoning h2")))
  expect card.size == if desk == :cost_on_show and stage != :morning { 1 } else { 0 }

  controls = controls_in(tab)
  expect controls.size > 20
  for control in controls {
    expected = if tab.count(css(control + ":is(#reckoning .primary)")) == 1 {
      before + card
    } else if tab.texts(css(control)) == ["Take back"] {
      before[..before.size - 1]
    } else {
      before
    }

    press_control(tab, control)
    expect choices_saved(tab) == expected
    if tab.screen() != screen { set_up(tab, stage, desk) }
  }
}

test "no key moves the night on" {
  set_time_limit(300s)
  (stage, desk) = (each(Stage.all), each(Desk.all))
  tab = open_tab("/")
  set_up(tab, stage, desk)
  (before, screen) = (choices_saved(tab), tab.screen())
  keys = "a b c d e f g h i j k l m n o p q r s t u v w x y z 0 1 2 3 4 5 6 7 8 9 ? "
    + "enter space escape backspace delete up down left right"
  for key in keys.words() {
    tab.press(key)
    expect choices_saved(tab) == if key == "z" { before[..before.size - 1] } else { before }
    if tab.screen() != screen { set_up(tab, stage, desk) }
  }
}

test "a cost isn't accepted by pointing at its button, by the focus, or by waiting" {
  tab = open_tab("/")
  set_up(tab, each(choosing_stages), :cost_on_show)
  before = choices_saved(tab)
  tab.hover(css("#reckoning .primary"))
  tab.focus(css("#reckoning .primary"))
  wait(10m)
  expect choices_saved(tab) == before and tab.count(css("#reckoning")) == 1
}

// A test's tab draws at once, so test/presses.py has the devices that are slow to.
test "no kind of card is accepted by a press in its first quarter of a second" {
  set_time_limit(180s)
  tab = open_tab("/")

  // Having read one card is no reason to accept the next.
  set_up(tab, each(choosing_stages), :cost_on_show)
  (before, card) = (choices_saved(tab), tab.texts(css("#proposal")))
  tab.press("escape")
  tab.press(if tab.is_disabled("Suggest") { "w" } else { "s" })
  for delay in [0ms, 150ms, 100ms] {
    wait(delay)
    tab.click(css("#reckoning .primary"))
    expect choices_saved(tab) == before and tab.texts(css("#proposal")) == card
  }

  wait(250ms)
  tab.click(css("#reckoning .primary"))
  expect choices_saved(tab) == before + card
}

test "a press counts half a second after its card appears, whatever presses came before" {
  set_time_limit(120s)
  tab = open_tab("/")
  tab.resize(360, 740)
  resume(tab, :monday, [])
  tab.point_at(css("#desk footer"), 5.0, 70.0)
  tab.click("Wait an hour")
  hasty = each(0ms, 100ms, 250ms)
  wait(hasty)
  tab.click("Let the hour pass")
  wait(500ms - hasty)
  expect choices_saved(tab) == []
  tab.click("Let the hour pass")
  expect choices_saved(tab) == ["Everyone waits"]
}

test "a press that's held while the cost comes up or changes accepts nothing when it's let go" {
  set_time_limit(120s)
  tab = open_tab("/")
  resume(tab, :monday, [], pins: [:string])
  changes_pins = each(true, false)
  tab.press("s")
  if changes_pins { helpers.read_card() }
  tab.hover("Unravel")
  tab.pointer_down()
  if changes_pins { tab.press_in("Remove pin 1, The string snapping", "enter") }
  wait(3s)
  tab.pointer_up()
  expect choices_saved(tab) == []
  tab.click("Unravel")
  expect choices_saved(tab).size == 1
}

test "the keyboard accepts a cost without any wait" {
  tab = open_tab("/")
  tab.press("w")
  tab.press_in("Let the hour pass", each("enter", "space"))
  expect choices_saved(tab) == ["Everyone waits"]
}

test "a cost isn't accepted if another tab has changed it, and this one never heard" {
  tab = open_tab("/")
  tab.press("f")
  tab.click("Cross to the sill")
  play_unheard(tab, other => helpers.give_up(other, "Fizz", "green"))
  helpers.accept(tab, "Unravel")
  expect choices_saved(tab) == ["Fizz gives up the green stripe"]
  expect helpers.elevation(tab, "fizz") == "YYRNNP" and tab.count(css("#reckoning")) == 0
}

test "a cost isn't accepted if another tab has pinned what it takes, and this one never heard" {
  tab = open_tab("/")
  helpers.pick(tab, "Eider")
  tab.click("Give up the red stripe")
  play_unheard(tab, other => helpers.pin(other, [:hospital]))
  helpers.accept(tab, "Unravel")
  expect choices_saved(tab) == [] and helpers.standings(tab) == ["can be kept"]
}

test "Take back and Start over spare another night, if this tab never heard that it was begun" {
  tab = open_tab("/")
  helpers.wait_hours(tab, 2)
  play_unheard(tab, other => {
    other.click("Tue")
    helpers.give_up(other, "Fizz", "red")
  })

  for button in each("Take back", "Start over,Begin again").split(',') { tab.click(button) }
  expect choices_saved(tab) == ["Everyone waits", "Everyone waits", "Fizz gives up the red stripe"]
  expect tab.has_text(css(".caption"), "Tuesday night")
}

test "no button in a tab that has fallen behind changes the choices that another has saved" {
  set_time_limit(300s)
  tab = open_tab("/")

  // The other tab has gone further, gone back, or turned to another night.
  (day, count) = each((Day.monday, 12), (Day.monday, 3), (Day.friday, 10))
  resume(tab, day, solution(day)[..count])
  (elsewhere, choices) = (saved(tab), choices_saved(tab))

  set_up(tab, :crossing, :cost_on_show)
  for control in controls_in(tab) {
    put_save(tab, elsewhere, is_heard: false)
    press_control(tab, control)
    if tab.is_visible("Begin again") { tab.click("Begin again") }
    expect choices_saved(tab) == choices
    set_up(tab, :crossing, :cost_on_show)
  }
}

test "Start over spares what another tab chooses while its question is open" {
  (tab, other) = (open_tab("/"), open_tab("/"))
  helpers.wait_hours(tab, 1)
  tab.click("Start over")
  other.click(each("Mon", "Tue"))
  helpers.give_up(other, "Fizz", "red")
  tab.click("Begin again")
  expect choices_saved(tab) == ["Everyone waits", "Fizz gives up the red stripe"]
}
