// Which game the page opens with and saves, when there's an old save or a damaged one.
import test_tabs { BrowserTab, css, open_tab, role }
import ./helpers { controls_in, elevation, give_up, lost_save_notice, press_control }
import ./save_helpers {
  choices_saved, old_area, open_with, put_save, resume, save_before_pins, save_with_pin, saved,
}

with test_tabs

test "the night outlasts a reload, and can be taken back" {
  tab = open_tab("/")
  give_up(tab, "Darn", "yellow")
  tab.reload()
  expect elevation(tab, "darn") == "PSSRGG"
  tab.click("Take back")
  expect elevation(tab, "darn") == "PYYSSRGG" and tab.is_disabled("Take back")
}

fn game(tab: BrowserTab) -> List<Text> {
  tab.texts(css("#clock, [role=tab]:first-child, [aria-selected=true], #pins .name, [role=alert]"))
}

test "a save from before there were pins opens with its choices and records, and no notice" {
  tab = open_with(save_before_pins, area: old_area)
  expect tab.has_text(css(".caption"), "Tuesday night") and tab.texts(css("#clock")) == ["8 pm"]
  expect tab.texts(role(:tab))[0] == "Mon 41"
    and tab.count(css("#pins .name")) == 0
    and tab.count(role(:alert)) == 0
}

test "an earlier version's save opens whole, and never replaces later play" {
  tab = open_with(save_with_pin, area: old_area)
  expect game(tab) == ["8 pm", "Mon 41", "Tue", "The swan"]

  // Merely opening it saves nothing, which could be over play that a kill has yet to give back.
  expect saved(tab) is none
  tab.click("Take back")
  tab.click("Remove pin 1, The swan")

  // A tab that's still running the earlier version may save again.
  put_save(tab, each(save_with_pin, save_before_pins, "damaged"), area: old_area)
  expect game(tab) == ["7 pm", "Mon 41", "Tue"]
  tab.reload()
  expect game(tab) == ["7 pm", "Mon 41", "Tue"]
}

test "an earlier version's save doesn't stand in for a later one that can't be read" {
  tab = open_with(save_with_pin, area: old_area)
  tab.click("Take back")
  put_save(tab, "damaged")
  tab.reload()
  expect game(tab) == ["7 pm", "Mon", lost_save_notice]
  helpers.wait_hours(tab, 1)
  expect game(tab) == ["8 pm", "Mon"]
}

test "the first save carries on from an earlier version's latest, even if this tab never heard" {
  (tab, other) = (open_with(save_before_pins, area: old_area), open_tab("/"))
  put_save(tab, save_with_pin, area: old_area, is_heard: each(true, false))
  tab.click("Take back")
  expect game(tab) == ["7 pm", "Mon 41", "Tue", "The swan"] and game(other) == game(tab)
}

test "an earlier version's save that's damaged under a tab is carried on from, or else announced" {
  had_game = each(true, false)
  tab = if had_game { open_with(save_before_pins, area: old_area) } else { open_tab("/") }
  put_save(tab, "damaged", area: old_area, is_heard: false)
  helpers.wait_hours(tab, 1)
  if had_game {
    expect game(tab) == ["9 pm", "Mon 41", "Tue"]
  } else {
    expect game(tab) == ["7 pm", "Mon", lost_save_notice]
  }
}

test "no button saves a fresh week over a damaged save that this tab never heard of" {
  set_time_limit(720s)
  tab = open_tab("/")
  tab.press("w")
  for control in controls_in(tab) {
    helpers.read_card()
    put_save(tab, "damaged", is_heard: false)
    saves = tab.count(css(control + ":is(.primary, [aria-selected=false])")) == 1
    press_control(tab, control)
    expect saved(tab) == "damaged"
    if saves { expect tab.texts(role(:alert)) == [lost_save_notice] }

    put_save(tab, none)
    tab.reload()
    tab.press("w")
  }
}

test "a tab that still has the game doesn't start afresh, or say that it does" {
  tab = open_with(each(save_before_pins, "damaged"))
  resume(tab, :monday, [:wait])
  put_save(tab, "damaged", is_heard: each(true, false))
  expect tab.texts(role(:alert)) == []
  helpers.wait_hours(tab, 1)
  expect choices_saved(tab).size == 2 and tab.texts(role(:alert)) == []
}
