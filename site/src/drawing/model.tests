// These read the model's drawing back.
import test_tabs { css, open_tab }
import ../helpers { cross, elevation, give_up, wait_hours }

with test_tabs

test "a mitten can be picked in the model, and sent along one of its own crossings" {
  tab = open_tab("/")
  tab.click(css("#stray-fizz"))
  expect tab.texts(css(".length.open")) == ["2", "1", "1"]
  tab.click(css("#from-stool-to-trunk"))
  expect tab.count(css("#reckoning")) == 0
  tab.click(css("#from-pegs-to-bench"))
  expect tab.texts(css("#reckoning h2")) == ["Fizz crosses to the bench"]
  tab.click("Unravel")
  expect tab.count(css("#stray-fizz .course")) == 7

  // The bench is at 59.25 across, and the two now stand either side of that.
  expect (tab.attribute(css("#stray-darn"), "style") else "").contains(" 39.75px ")
  expect (tab.attribute(css("#stray-fizz"), "style") else "").contains(" 78.75px ")
}

test "the figure, the wall clock and the radiator follow the hour" {
  tab = open_tab("/")
  expect tab.texts(css("#figure")) == ["4.8 m"]
  expect tab.texts(css("#radiator-label")) == ["hot until 1 am"]
  wait_hours(tab, 8)
  expect tab.texts(css("#figure")) == ["1.6 m"]
  expect tab.texts(css("#radiator-label")) == ["cold"]
  expect (tab.attribute(css("#hour-hand"), "style") else "").contains("-450deg")
}
