// A press accepts a card only if it began after the card was on the screen. A test's tab draws at
// once, so test/early_press.py has the devices that are slow to.
import test_tabs { css, open_tab, wait }
import ../helpers
import ../play { choosing_stages, set_up }
import ../save_helpers { choices_saved, resume }

with test_tabs

// On a phone that's scrolled to the bottom, the accepting button comes up under the pointer.
test "a double click shows a cost and doesn't accept it" {
  set_time_limit(120s)
  tab = open_tab("/")
  tab.resize(360, 740)
  tab.point_at(css("#desk footer"), 5.0, 70.0)
  tab.double_click("Wait an hour")
  expect tab.texts(css("button:hover")) == ["Let the hour pass"]
  expect tab.texts(css("#clock")) == ["7 pm"] and tab.is_visible("Let the hour pass")
}

test "no kind of card is accepted by a press in its first quarter of a second" {
  set_time_limit(180s)
  tab = open_tab("/")

  // Having read one card is no reason to accept the next.
  set_up(tab, each(choosing_stages), :cost_on_show)
  (before, card) = (choices_saved(tab), tab.texts(css("#proposal")))
  tab.press("escape")
  tab.press(if tab.is_disabled("Suggest") { "w" } else { "s" })
  for delay in [0ms, 150ms, 100ms] {
    wait(delay)
    tab.click(css("#reckoning .primary"))
    expect choices_saved(tab) == before and tab.texts(css("#proposal")) == card
  }

  wait(250ms)
  tab.click(css("#reckoning .primary"))
  expect choices_saved(tab) == before + card
}

test "a press counts half a second after its card appears, whatever presses came before" {
  set_time_limit(120s)
  tab = open_tab("/")
  tab.resize(360, 740)
  resume(tab, :monday, [])
  tab.point_at(css("#desk footer"), 5.0, 70.0)
  tab.click("Wait an hour")
  hasty = each(0ms, 100ms, 250ms)
  wait(hasty)
  tab.click("Let the hour pass")
  wait(500ms - hasty)
  expect choices_saved(tab) == []
  tab.click("Let the hour pass")
  expect choices_saved(tab) == ["Everyone waits"]
}

test "a press that's held while the cost comes up or changes accepts nothing when it's let go" {
  set_time_limit(120s)
  tab = open_tab("/")
  resume(tab, :monday, [], pins: [:string])
  changes_pins = each(true, false)
  tab.press("s")
  if changes_pins { helpers.read_card() }
  tab.hover("Unravel")
  tab.pointer_down()
  if changes_pins { tab.press_in("Remove pin 1, The string snapping", "enter") }
  wait(3s)
  tab.pointer_up()
  expect choices_saved(tab) == []
  tab.click("Unravel")
  expect choices_saved(tab).size == 1
}

test "the keyboard accepts a cost without any wait" {
  tab = open_tab("/")
  tab.press("w")
  tab.press_in("Let the hour pass", each("enter", "space"))
  expect choices_saved(tab) == ["Everyone waits"]
}
