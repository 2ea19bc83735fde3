import test_tabs { css, open_tab }
import ../helpers { cross, pick, wait_hours }

with test_tabs

test "with two hours left, only what can be done in two hours is listed" {
  set_time_limit(120s)
  tab = open_tab("/")
  wait_hours(tab, 10)
  pick(tab, "Gosling")
  expect tab.texts(css("#matches li")) == ["A twin 7 rows, in 1 h", "Eider 6 rows, in 2 h"]
  expect helpers.colors.map(color => tab.count(css("#matches li:last-child .wool-{color}")))
    == [1, 0, 0, 2, 1, 2]
  wait_hours(tab, 2)
  pick(tab, "Gosling")
  expect tab.is_visible("Nobody, in the time that's left.")
}

test "a mitten at the basket is told which yarn the floor still lacks" {
  tab = open_tab("/")
  cross(tab, "Gosling", "basket")
  expect tab.texts(css("#lacking"))
    == ["For a twin, the floor still needs 2 sky, 1 pink, 2 yellow and 1 red."]
}
