// app.stet claims that only one button makes a choice. These press everything to see that it's so,
// and that the choice is the one on the card. They find the buttons, so a new one is pressed too.
import json
import test_tabs { BrowserTab, css, open_tab, role, wait }
import ./helpers { lost_save_notice }
import ./rules/solutions { solution }
import ./save_helpers {
  both_areas, choices_saved, old_area, open_with, play_unheard, put_save, resume, save_before_pins,
  save_with_pin, saved,
}

with test_tabs

// Each of these leads up to a different kind of choice.
type Stage = crossing | stripe | pair | twin | all_safe | too_late | morning

table leading_to(stage: Stage) -> List<Choice> {
  :crossing => solution(:monday)[..10]
  :stripe   => solution(:monday)[..11]
  :pair     => solution(:monday)[..12]
  :twin     => solution(:monday)[..13]
  :all_safe => solution(:monday)
  :too_late => List.filled(11, Choice.wait)
  :morning  => solution(:monday) + [:end_night]
}

const choosing_stages: List<Stage> = Stage.all.filter(stage => stage != :morning)

type Desk = clear | mitten_in_hand | cost_on_show

fn set_up(tab: BrowserTab, stage: Stage, desk: Desk) {
  // The pins bring their own buttons.
  resume(tab, :monday, leading_to(stage), pins: [:sandwich, :hospital])
  for _ in 0..3 { tab.press("escape") }

  match desk {
    :clear => {}
    :mitten_in_hand => tab.press("a")
    :cost_on_show => {
      tab.press(if stage == :too_late { "w" } else { "s" })
      helpers.read_card()
    }
  }
}

// A selector for each thing that can be pressed. The zoom buttons are left out, since they're
// Stet's own and need Chromium.
fn controls_in(tab: BrowserTab) -> List<Text> {
  pressable = ":is(button:not([disabled], #stage *), [role=tab], .stray, .length)"
  helpers.selectors_in(tab, "body", pressable)
}

// A real click in the model would need Chromium, which is much slower.
fn press_control(tab: BrowserTab, control: Str) {
  if tab.count(css(control + ":is(#stage *)")) == 1 {
    tab.fire_event(css(control), "click")
  } else {
    tab.click(css(control))
  }
}

test "no button moves the night on, except the one that accepts the cost on show" {
  set_time_limit(300s)
  (stage, desk) = (each(Stage.all), each(Desk.all))
  tab = open_tab("/")
  set_up(tab, stage, desk)
  (before, screen, card) = (choices_saved(tab), tab.screen(), tab.texts(css("#reckoning h2")))
  expect card.size == if desk == :cost_on_show and stage != :morning { 1 } else { 0 }

  controls = controls_in(tab)
  expect controls.size > 20
  for control in controls {
    expected = if tab.count(css(control + ":is(#reckoning .primary)")) == 1 {
      before + card
    } else if tab.texts(css(control)) == ["Take back"] {
      before[..before.size - 1]
    } else {
      before
    }

    press_control(tab, control)
    expect choices_saved(tab) == expected
    if tab.screen() != screen { set_up(tab, stage, desk) }
  }
}

test "no key moves the night on" {
  set_time_limit(300s)
  (stage, desk) = (each(Stage.all), each(Desk.all))
  tab = open_tab("/")
  set_up(tab, stage, desk)
  (before, screen) = (choices_saved(tab), tab.screen())
  keys = "a b c d e f g h i j k l m n o p q r s t u v w x y z 0 1 2 3 4 5 6 7 8 9 ? "
    + "enter space escape backspace delete up down left right"
  for key in keys.words() {
    tab.press(key)
    expect choices_saved(tab) == if key == "z" { before[..before.size - 1] } else { before }
    if tab.screen() != screen { set_up(tab, stage, desk) }
  }
}

test "a cost isn't accepted by pointing at its button, by the focus, or by waiting" {
  tab = open_tab("/")
  set_up(tab, each(choosing_stages), :cost_on_show)
  before = choices_saved(tab)
  tab.hover(css("#reckoning .primary"))
  tab.focus(css("#reckoning .primary"))
  wait(10m)
  expect choices_saved(tab) == before and tab.count(css("#reckoning")) == 1
}

// A test's tab draws at once, so test/presses.py has the devices that are slow to.
test "no kind of card is accepted by a press in its first quarter of a second" {
  set_time_limit(180s)
  tab = open_tab("/")

  // Having read one card is no reason to accept the next.
  set_up(tab, each(choosing_stages), :cost_on_show)
  (before, card) = (choices_saved(tab), tab.texts(css("#proposal")))
  tab.press("escape")
  tab.press(if tab.is_disabled("Suggest") { "w" } else { "s" })
  for delay in [0ms, 150ms, 100ms] {
    wait(delay)
    tab.click(css("#reckoning .primary"))
    expect choices_saved(tab) == before and tab.texts(css("#proposal")) == card
  }

  wait(250ms)
  tab.click(css("#reckoning .primary"))
  expect choices_saved(tab) == before + card
}

test "a press counts half a second after its card appears, whatever presses came before" {
  set_time_limit(120s)
  tab = open_tab("/")
  tab.resize(360, 740)
  resume(tab, :monday, [])
  tab.point_at(css("#desk footer"), 5.0, 70.0)
  tab.click("Wait an hour")
  hasty = each(0ms, 100ms, 250ms)
  wait(hasty)
  tab.click("Let the hour pass")
  wait(500ms - hasty)
  expect choices_saved(tab) == []
  tab.click("Let the hour pass")
  expect choices_saved(tab) == ["Everyone waits"]
}

test "a press that's held while the cost comes up or changes accepts nothing when it's let go" {
  set_time_limit(120s)
  tab = open_tab("/")
  resume(tab, :monday, [], pins: [:string])
  changes_pins = each(true, false)
  tab.press("s")
  if changes_pins { helpers.read_card() }
  tab.hover("Unravel")
  tab.pointer_down()
  if changes_pins { tab.press_in("Remove pin 1, The string snapping", "enter") }
  wait(3s)
  tab.pointer_up()
  expect choices_saved(tab) == []
  tab.click("Unravel")
  expect choices_saved(tab).size == 1
}

test "the keyboard accepts a cost without any wait" {
  tab = open_tab("/")
  tab.press("w")
  tab.press_in("Let the hour pass", each("enter", "space"))
  expect choices_saved(tab) == ["Everyone waits"]
}

test "a cost isn't accepted if another tab has changed it, and this one never heard" {
  tab = open_tab("/")
  tab.press("f")
  tab.click("Cross to the sill")
  play_unheard(tab, other => helpers.give_up(other, "Fizz", "green"))
  helpers.accept(tab, "Unravel")
  expect choices_saved(tab) == ["Fizz gives up the green stripe"]
  expect helpers.elevation(tab, "fizz") == "YYRNNP" and tab.count(css("#reckoning")) == 0
}

test "a cost isn't accepted if another tab has pinned what it takes, and this one never heard" {
  tab = open_tab("/")
  helpers.pick(tab, "Eider")
  tab.click("Give up the red stripe")
  play_unheard(tab, other => helpers.pin(other, [:hospital]))
  helpers.accept(tab, "Unravel")
  expect choices_saved(tab) == [] and helpers.standings(tab) == ["can be kept"]
}

test "Take back and Start over spare another night, if this tab never heard that it was begun" {
  tab = open_tab("/")
  helpers.wait_hours(tab, 2)
  play_unheard(tab, other => {
    other.click("Tue")
    helpers.give_up(other, "Fizz", "red")
  })

  for button in each("Take back", "Start over,Begin again").split(',') { tab.click(button) }
  expect choices_saved(tab) == ["Everyone waits", "Everyone waits", "Fizz gives up the red stripe"]
  expect tab.has_text(css(".caption"), "Tuesday night")
}

test "no button in a tab that has fallen behind changes the choices that another has saved" {
  set_time_limit(300s)
  tab = open_tab("/")

  // The other tab has gone further, gone back, or turned to another night.
  (day, count) = each((Day.monday, 12), (Day.monday, 3), (Day.friday, 10))
  resume(tab, day, solution(day)[..count])
  (elsewhere, choices) = (saved(tab), choices_saved(tab))

  set_up(tab, :crossing, :cost_on_show)
  for control in controls_in(tab) {
    put_save(tab, elsewhere, is_heard: false)
    press_control(tab, control)
    if tab.is_visible("Begin again") { tab.click("Begin again") }
    expect choices_saved(tab) == choices
    set_up(tab, :crossing, :cost_on_show)
  }
}

test "Start over spares what another tab chooses while its question is open" {
  (tab, other) = (open_tab("/"), open_tab("/"))
  helpers.wait_hours(tab, 1)
  tab.click("Start over")
  other.click(each("Mon", "Tue"))
  helpers.give_up(other, "Fizz", "red")
  tab.click("Begin again")
  expect choices_saved(tab) == ["Everyone waits", "Fizz gives up the red stripe"]
}

fn game(tab: BrowserTab) -> List<Text> {
  tab.texts(css("#clock, [role=tab]:first-child, [aria-selected=true], #pins .name, [role=alert]"))
}

test "an earlier version's save opens whole, and never replaces later play" {
  tab = open_with(save_with_pin, area: old_area)
  expect game(tab) == ["8 pm", "Mon 41", "Tue", "The swan"]

  // Merely opening it saves nothing, which could be over play that a kill has yet to give back.
  expect saved(tab) is none
  tab.click("Take back")
  tab.click("Remove pin 1, The swan")

  // A tab that's still running the earlier version may save again.
  put_save(tab, each(save_with_pin, save_before_pins, "damaged"), area: old_area)
  expect game(tab) == ["7 pm", "Mon 41", "Tue"]
  tab.reload()
  expect game(tab) == ["7 pm", "Mon 41", "Tue"]
}

test "an earlier version's save doesn't stand in for a later one that can't be read" {
  tab = open_with(save_with_pin, area: old_area)
  tab.click("Take back")
  put_save(tab, "damaged")
  tab.reload()
  expect game(tab) == ["7 pm", "Mon", lost_save_notice]
  helpers.wait_hours(tab, 1)
  expect game(tab) == ["8 pm", "Mon"]
}

test "the first save carries on from an earlier version's latest, even if this tab never heard" {
  (tab, other) = (open_with(save_before_pins, area: old_area), open_tab("/"))
  put_save(tab, save_with_pin, area: old_area, is_heard: each(true, false))
  tab.click("Take back")
  expect game(tab) == ["7 pm", "Mon 41", "Tue", "The swan"] and game(other) == game(tab)
}

test "an earlier version's save that's damaged under a tab is carried on from, or else announced" {
  had_game = each(true, false)
  tab = if had_game { open_with(save_before_pins, area: old_area) } else { open_tab("/") }
  put_save(tab, "damaged", area: old_area, is_heard: false)
  helpers.wait_hours(tab, 1)
  if had_game {
    expect game(tab) == ["9 pm", "Mon 41", "Tue"]
  } else {
    expect game(tab) == ["7 pm", "Mon", lost_save_notice]
  }
}

test "wherever a save is damaged, there's a notice just when it can't be read" {
  set_time_limit(180s)
  (tab, area) = (open_tab("/"), each(both_areas))
  for at in 0..=save_before_pins.size {
    start = save_before_pins.first_bytes(at)
    for save in [start, start + "0" + save_before_pins[at..]] {
      // Clearing the save leaves the tab with no game, and is much quicker than a reload.
      put_save(tab, none, area: area)
      put_save(tab, save, area: area)
      if json.try_decode<Diary>(save) is none {
        expect tab.texts(role(:alert)) == [lost_save_notice]
        expect tab.has_text(css(".caption"), "Monday night") and tab.texts(role(:tab))[0] == "Mon"
      } else {
        expect tab.texts(role(:alert)) == []
      }
    }
  }
}

test "no button saves a fresh week over a damaged save that this tab never heard of" {
  set_time_limit(720s)
  tab = open_tab("/")
  tab.press("w")
  for control in controls_in(tab) {
    helpers.read_card()
    put_save(tab, "damaged", is_heard: false)
    saves = tab.count(css(control + ":is(.primary, [aria-selected=false])")) == 1
    press_control(tab, control)
    expect saved(tab) == "damaged"
    if saves { expect tab.texts(role(:alert)) == [lost_save_notice] }

    put_save(tab, none)
    tab.reload()
    tab.press("w")
  }
}

test "a dismissed notice stays away, until the page starts afresh again" {
  tab = open_with("damaged", area: each(both_areas))
  tab.click("Dismiss")
  tab.press("d")
  expect tab.texts(role(:alert)) == [] and tab.texts(css("#in-hand h2")) == ["Darn"]
  tab.reload()
  expect tab.texts(role(:alert)) == [lost_save_notice]
  tab.click("Dismiss")
  helpers.wait_hours(tab, 1)
  expect choices_saved(tab) == ["Everyone waits"] and tab.texts(role(:alert)) == []
}

test "the notice outlasts a save that fails, and goes when any tab saves" {
  (tab, other) = (open_with("damaged", area: each(both_areas)), open_tab("/"))
  tab.set_storage_full(true)
  helpers.wait_hours(tab, 1)
  expect tab.is_visible(lost_save_notice) and other.is_visible(lost_save_notice)
  tab.set_storage_full(false)
  helpers.wait_hours(tab, 1)
  expect not tab.is_visible(lost_save_notice) and not other.is_visible(lost_save_notice)
}

test "a tab that still has the game doesn't start afresh, or say that it does" {
  tab = open_with(each(save_before_pins, "damaged"))
  resume(tab, :monday, [:wait])
  put_save(tab, "damaged", is_heard: each(true, false))
  expect tab.texts(role(:alert)) == []
  helpers.wait_hours(tab, 1)
  expect choices_saved(tab).size == 2 and tab.texts(role(:alert)) == []
}

type Discovery = hearing | reloading | choosing

test "the notice is in plain sight wherever the page was scrolled to, and has its own room" {
  set_time_limit(120s)
  (width, height) = each((320, 568), (390, 800), (800, 390), (1440, 900))
  tab = open_tab("/")
  tab.resize(width, height)
  tab.hover("Suggest")
  found_by = each(Discovery.all)
  put_save(tab, "damaged", is_heard: found_by == :hearing)
  match found_by {
    :hearing => {}
    :reloading => tab.reload()
    :choosing => helpers.wait_hours(tab, 1)
  }

  wait(1s)

  box = tab.bounding_box(role(:alert))
  expect box.y >= 0.0 and box.y + box.height <= F64(height)
  expect not tab.overflows_horizontally(css("html"))

  tab.hover(css("h1"))
  notice = tab.bounding_box(css("#lost-save"))
  expect tab.bounding_boxes(css("#masthead, .drawing-sheet")).all(it => not it.overlaps(notice))
}
