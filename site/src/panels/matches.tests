import test_tabs { css, open_tab }
import ../helpers { cross, pick, wait_hours }
import ../save_helpers { resume }

with test_tabs

test "with two hours left, only what can be done in two hours is listed" {
  set_time_limit(120s)
  tab = open_tab("/")
  wait_hours(tab, 10)
  pick(tab, "Gosling")
  expect tab.texts(css("#matches li")) == ["Eider 6 rows, in 2 h"]
  expect helpers.colors.map(color => tab.count(css("#matches li:last-child .wool-{color}")))
    == [1, 0, 0, 2, 1, 2]
  wait_hours(tab, 2)
  pick(tab, "Gosling")
  expect tab.is_visible("Nobody, in the time that's left.")
}

test "a mitten at the basket is told which yarn the floor still lacks" {
  tab = open_tab("/")
  cross(tab, "Gosling", "basket")
  expect tab.texts(css("#lacking"))
    == ["For a twin, the floor still needs 2 sky, 1 pink, 2 yellow and 1 red."]
}

test "a twin isn't promised when there's no time to drop its yarn" {
  tab = open_tab("/")
  resume(tab, :monday, List.filled(11, :wait))
  pick(tab, "Gosling")
  expect tab.texts(css("#matches li")) == [] and tab.count(css("#lacking")) == 0
  expect tab.is_visible("Nobody, in the time that's left.")
}

test "a match's hours count the wait for the radiator, and say how long that is" {
  (waits, eider) = each(
    (0, "Eider 6 rows, in 7 h, of which 4 are waiting"),
    (2, "Eider 6 rows, in 5 h, of which 2 are waiting"),
    (3, "Eider 6 rows, in 4 h, of which 1 is waiting"),
    (6, "Eider 6 rows, in 3 h"),
  )
  tab = open_tab("/")
  resume(tab, :monday, List.filled(waits, :wait))
  pick(tab, "Biscuit")
  expect tab.texts(css("#matches li"))[..3] == ["Fizz 6 rows, in 2 h", "Darn 6 rows, in 3 h", eider]
}

test "the list has the most rows first, and then the fewest hours on the clock" {
  tab = open_tab("/")
  tab.click("Fri")
  pick(tab, "Eider")
  expect tab.texts(css("#matches li")) == [
    "Fizz 5 rows, in 4 h",
    "A twin 5 rows, in 5 h",
    "Biscuit 5 rows, in 10 h, of which 5 are waiting",
    "Gosling 5 rows, in 11 h, of which 6 are waiting",
    "Admiral 4 rows, in 6 h",
    "Cashmere 3 rows, in 6 h",
    "Darn 3 rows, in 7 h",
  ]
}

test "a twin's hours count those in which others drop its yarn" {
  tab = open_tab("/")
  pick(tab, "Gosling")
  expect tab.texts(css("#matches li")).first() == "A twin 7 rows, in 4 h"
  cross(tab, "Gosling", "basket")
  cross(tab, "Admiral", "basket")
  cross(tab, "Admiral", "trunk")
  helpers.give_up(tab, "Biscuit", "sky")
  pick(tab, "Gosling")
  expect tab.texts(css("#matches li")).first() == "A twin 7 rows, ready now"
  tab.click("Gosling knits a twin")
  helpers.accept(tab, "Knit")
  expect helpers.elevation(tab, "twin") == "SSPYYRN"
}

test "a pair that can be made at once is ready now" {
  tab = open_tab("/")
  cross(tab, "Fizz", "sill")
  helpers.give_up(tab, "Biscuit", "sky")
  expect tab.texts(css("#matches li")).first() == "Fizz 6 rows, ready now"
}

test "a match keeps the two mittens' pins if it can, and names those that it would unravel" {
  tab = open_tab("/")
  pick(tab, "Biscuit")
  expect tab.texts(css("#matches li")).has("Gosling 4 rows, in 6 h")
  helpers.pin(tab, [:mo])
  expect tab.texts(css("#matches li")) == [
    "Fizz 6 rows, in 2 h",
    "Darn 6 rows, in 3 h",
    "Eider 6 rows, in 7 h, of which 4 are waiting Loses “The name Mo”",
    "A twin 5 rows, in 5 h",
    "Admiral 4 rows, in 5 h",
    "Cashmere 4 rows, in 5 h",
    "Gosling 4 rows, in 8 h, of which 2 are waiting",
  ]

  // The partner's pins count too.
  pick(tab, "Gosling")
  expect tab.texts(css("#matches li")).has("Biscuit 4 rows, in 8 h, of which 2 are waiting")
  pick(tab, "Eider")
  expect tab.texts(css("#matches .losses")) == ["Loses “The name Mo”"]
  pick(tab, "Biscuit")
  expect tab.attribute(css("#matches li:last-child .swatch"), "aria-label")
    == "yellow, yellow, red, navy"
}

test "only the knitter's pins count for a twin, and a forgotten pin isn't named" {
  tab = open_tab("/")

  // Gosling's twin needs pink yarn, and these are all the others' pink rows.
  helpers.pin(tab, [:string, :ottilie, :ruth, :pillow, :ceiling])
  pick(tab, "Gosling")
  expect tab.texts(css("#matches li")).first() == "A twin 7 rows, in 4 h"
  helpers.pin(tab, [:waving])
  expect tab.texts(css("#matches li")).first() == "A twin 7 rows, in 4 h Loses “Waving bye-bye”"
  cross(tab, "Gosling", "basket")
  expect tab.texts(css("#matches li")).first() == "A twin 7 rows, in 3 h"
  expect not helpers.mentions(tab, "Waving")
}
