import test_tabs { css, open_tab }
import ../helpers { cross, pick, wait_hours }

with test_tabs

test "with two hours left, only what can be done in two hours is listed" {
  set_time_limit(120s)
  tab = open_tab("/")
  wait_hours(tab, 10)
  pick(tab, "Gosling")
  expect tab.texts(css("#matches li")) == ["Eider 6 rows, in 2 h"]
  expect helpers.colors.map(color => tab.count(css("#matches li:last-child .wool-{color}")))
    == [1, 0, 0, 2, 1, 2]
  wait_hours(tab, 2)
  pick(tab, "Gosling")
  expect tab.is_visible("Nobody, in the time that's left.")
}

test "a mitten at the basket is told which yarn the floor still lacks" {
  tab = open_tab("/")
  cross(tab, "Gosling", "basket")
  expect tab.texts(css("#lacking"))
    == ["For a twin, the floor still needs 2 sky, 1 pink, 2 yellow and 1 red."]
}

test "a twin isn't promised when there's no time to drop its yarn" {
  tab = open_tab("/")
  helpers.resume(tab, :monday, List.filled(11, :wait))
  pick(tab, "Gosling")
  expect tab.texts(css("#matches li")) == [] and tab.count(css("#lacking")) == 0
  expect tab.is_visible("Nobody, in the time that's left.")
}
