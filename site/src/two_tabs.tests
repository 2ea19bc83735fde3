// Tabs share one game, and one that has fallen behind spoils none of another's choices.
// panels/pinned.tests has the same for the pins.
import test_tabs { css, open_tab, role }
import ./helpers { controls_in, elevation, give_up, pick, press_control, wait_hours }
import ./play { set_up }
import ./rules/solutions { solution }
import ./rules/week { Day }
import ./save_helpers { choices_saved, play_unheard, put_save, resume, saved }

with test_tabs

test "a cost is withdrawn when another tab changes the night under it" {
  (tab, other) = (open_tab("/"), open_tab("/"))
  pick(tab, "Fizz")
  tab.click("Cross to the sill")
  give_up(other, "Fizz", "green")
  expect not tab.is_visible(role(:button, "Unravel"))
  expect elevation(tab, "fizz") == "YYRNNP"
}

test "a cost isn't accepted if another tab has changed it, and this one never heard" {
  tab = open_tab("/")
  tab.press("f")
  tab.click("Cross to the sill")
  play_unheard(tab, other => give_up(other, "Fizz", "green"))
  helpers.accept(tab, "Unravel")
  expect choices_saved(tab) == ["Fizz gives up the green stripe"]
  expect elevation(tab, "fizz") == "YYRNNP" and tab.count(css("#reckoning")) == 0
}

test "a cost isn't accepted if another tab has pinned what it takes, and this one never heard" {
  tab = open_tab("/")
  pick(tab, "Eider")
  tab.click("Give up the red stripe")
  play_unheard(tab, other => helpers.pin(other, [:hospital]))
  helpers.accept(tab, "Unravel")
  expect choices_saved(tab) == [] and helpers.standings(tab) == ["can be kept"]
}

test "Take back and Start over spare another night, if this tab never heard that it was begun" {
  tab = open_tab("/")
  wait_hours(tab, 2)
  play_unheard(tab, other => {
    other.click("Tue")
    give_up(other, "Fizz", "red")
  })

  for button in each("Take back", "Start over,Begin again").split(',') { tab.click(button) }
  expect choices_saved(tab) == ["Everyone waits", "Everyone waits", "Fizz gives up the red stripe"]
  expect tab.has_text(css(".caption"), "Tuesday night")
}

test "Start over spares what another tab chooses while its question is open" {
  (tab, other) = (open_tab("/"), open_tab("/"))
  wait_hours(tab, 1)
  tab.click("Start over")
  other.click(each("Mon", "Tue"))
  give_up(other, "Fizz", "red")
  tab.click("Begin again")
  expect choices_saved(tab) == ["Everyone waits", "Fizz gives up the red stripe"]
}

test "no button in a tab that has fallen behind changes the choices that another has saved" {
  set_time_limit(300s)
  tab = open_tab("/")

  // The other tab has gone further, gone back, or turned to another night.
  (day, count) = each((Day.monday, 12), (Day.monday, 3), (Day.friday, 10))
  resume(tab, day, solution(day)[..count])
  (elsewhere, choices) = (saved(tab), choices_saved(tab))

  set_up(tab, :crossing, :cost_on_show)
  for control in controls_in(tab) {
    put_save(tab, elsewhere, is_heard: false)
    press_control(tab, control)
    if tab.is_visible("Begin again") { tab.click("Begin again") }
    expect choices_saved(tab) == choices
    set_up(tab, :crossing, :cost_on_show)
  }
}
