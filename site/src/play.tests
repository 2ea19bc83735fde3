// app.stet claims that only one button makes a choice. These press everything to see that it's so,
// and that the choice is the one on the card. They find the buttons, so a new one is pressed too.
import json
import test_tabs { BrowserTab, css, open_tab, wait }
import ./helpers { resume }
import ./panels/wording
import ./rules/solutions { solution }

with test_tabs

// Each of these leads up to a different kind of choice.
type Stage = crossing | stripe | pair | twin | all_safe | too_late | morning

table leading_to(stage: Stage) -> List<Choice> {
  :crossing => solution(:monday)[..10]
  :stripe   => solution(:monday)[..11]
  :pair     => solution(:monday)[..12]
  :twin     => solution(:monday)[..13]
  :all_safe => solution(:monday)
  :too_late => List.filled(11, Choice.wait)
  :morning  => solution(:monday) + [:end_night]
}

type Desk = clear | mitten_in_hand | cost_on_show

fn set_up(tab: BrowserTab, stage: Stage, desk: Desk) {
  resume(tab, :monday, leading_to(stage))
  for _ in 0..3 { tab.press("escape") }

  match desk {
    :clear => {}
    :mitten_in_hand => tab.press("a")
    :cost_on_show => tab.press(if stage == :too_late { "w" } else { "s" })
  }
}

// Every choice that has been saved, on any night.
fn choices_saved(tab: BrowserTab) -> List<Text> {
  var saved = json.try_decode<Diary>(tab.stored(:local, "diary") else "") else panic("no save")
  var made = List<Text>()
  for day in Day.all {
    saved.turn_to(day)
    made += saved.turns().map(turn => wording.describe(turn.choice))
  }

  made
}

// A selector for each thing that can be pressed. The zoom buttons are left out, since they're
// Stet's own and need Chromium.
fn controls_in(tab: BrowserTab) -> List<Text> {
  pressable = ":is(button:not([disabled], #stage *), [role=tab], .stray, .length)"
  helpers.selectors_in(tab, "body", pressable)
}

// A real click in the model would need Chromium, which is much slower.
fn press_control(tab: BrowserTab, control: Str) {
  if tab.count(css(control + ":is(#stage *)")) == 1 {
    tab.fire_event(css(control), "click")
  } else {
    tab.click(css(control))
  }
}

test "no button moves the night on, except the one that accepts the cost on show" {
  set_time_limit(300s)
  (stage, desk) = (each(Stage.all), each(Desk.all))
  tab = open_tab("/")
  set_up(tab, stage, desk)
  (before, screen, card) = (choices_saved(tab), tab.screen(), tab.texts(css("#reckoning h2")))
  expect card.size == if desk == :cost_on_show and stage != :morning { 1 } else { 0 }

  controls = controls_in(tab)
  expect controls.size > 20
  for control in controls {
    expected = if tab.count(css(control + ":is(#reckoning .primary)")) == 1 {
      before + card
    } else if tab.texts(css(control)) == ["Take back"] {
      before[..before.size - 1]
    } else {
      before
    }

    press_control(tab, control)
    expect choices_saved(tab) == expected
    if tab.screen() != screen { set_up(tab, stage, desk) }
  }
}

test "no key moves the night on" {
  set_time_limit(300s)
  (stage, desk) = (each(Stage.all), each(Desk.all))
  tab = open_tab("/")
  set_up(tab, stage, desk)
  (before, screen) = (choices_saved(tab), tab.screen())
  keys = "a b c d e f g h i j k l m n o p q r s t u v w x y z 0 1 2 3 4 5 6 7 8 9 ? "
    + "enter space escape backspace delete up down left right"
  for key in keys.words() {
    tab.press(key)
    expect choices_saved(tab) == if key == "z" { before[..before.size - 1] } else { before }
    if tab.screen() != screen { set_up(tab, stage, desk) }
  }
}

test "a cost isn't accepted by pointing at its button, by the focus, or by waiting" {
  tab = open_tab("/")
  set_up(tab, each(Stage.all.filter(stage => stage != :morning)), :cost_on_show)
  before = choices_saved(tab)
  tab.hover(css("#reckoning .primary"))
  tab.focus(css("#reckoning .primary"))
  wait(10m)
  expect choices_saved(tab) == before and tab.count(css("#reckoning")) == 1
}

test "a cost isn't accepted if another tab has changed it, and this one never heard" {
  tab = open_tab("/")
  resume(tab, :monday, [:give_up(:fizz, :green)])
  elsewhere = tab.stored(:local, "diary")
  resume(tab, :monday, [])
  tab.press("f")
  tab.click("Cross to the sill")
  tab.store(:local, "diary", elsewhere, is_heard: false)
  tab.click("Unravel")
  expect choices_saved(tab) == ["Fizz gives up the green stripe"]
  expect helpers.elevation(tab, "fizz") == "YYRNNP" and tab.count(css("#reckoning")) == 0
}

test "Take back and Start over spare another night, if this tab never heard that it was begun" {
  tab = open_tab("/")
  helpers.wait_hours(tab, 2)
  monday = tab.stored(:local, "diary")
  tab.click("Tue")
  helpers.give_up(tab, "Fizz", "red")
  tuesday = tab.stored(:local, "diary")
  tab.store(:local, "diary", monday)
  tab.store(:local, "diary", tuesday, is_heard: false)

  for button in each("Take back", "Start over,Begin again").split(',') { tab.click(button) }
  expect choices_saved(tab) == ["Everyone waits", "Everyone waits", "Fizz gives up the red stripe"]
  expect tab.has_text(css(".caption"), "Tuesday night")
}

test "no button in a tab that has fallen behind changes the choices that another has saved" {
  set_time_limit(300s)
  tab = open_tab("/")

  // The other tab has gone further, gone back, or turned to another night.
  (day, count) = each((Day.monday, 12), (Day.monday, 3), (Day.friday, 10))
  resume(tab, day, solution(day)[..count])
  (elsewhere, choices) = (tab.stored(:local, "diary"), choices_saved(tab))

  set_up(tab, :crossing, :cost_on_show)
  for control in controls_in(tab) {
    tab.store(:local, "diary", elsewhere, is_heard: false)
    press_control(tab, control)
    if tab.is_visible("Begin again") { tab.click("Begin again") }
    expect choices_saved(tab) == choices
    set_up(tab, :crossing, :cost_on_show)
  }
}

test "Start over spares what another tab chooses while its question is open" {
  (tab, other) = (open_tab("/"), open_tab("/"))
  helpers.wait_hours(tab, 1)
  tab.click("Start over")
  other.click(each("Mon", "Tue"))
  helpers.give_up(other, "Fizz", "red")
  tab.click("Begin again")
  expect choices_saved(tab) == ["Everyone waits", "Fizz gives up the red stripe"]
}
