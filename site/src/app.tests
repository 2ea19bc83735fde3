// Ordinary play, from picking a mitten to paying for its choice.
import test_tabs { css, open_tab, role }
import ./helpers { cross, elevation, give_up, pick, wait_hours }

with test_tabs

test "the night opens on seven whole mittens, no two alike" {
  tab = open_tab("/")
  expect ["admiral", "biscuit", "cashmere", "darn", "eider", "fizz", "gosling"].map(
    name => elevation(tab, name)
  ) == ["SSYYRGGP", "YYSSRNNG", "PYYRGGNN", "PYYSSRGG", "SSPRNNGG", "YYRNNGGP", "SSPYYRNN"]
  expect tab.texts(css("#elevation-fizz .whereabouts")) == ["at the pegs"]
}

test "a crossing shows its cost first, and then costs just that" {
  tab = open_tab("/")
  pick(tab, "Fizz")
  expect tab.texts(css(".crossing small")) == ["2 rows", "1 row", "1 row"]
  tab.click("Cross to the sill")
  expect tab.texts(css("#price")) == ["Costs 1 hour and 2 rows"]
  expect tab.texts(css("#reckoning li b")) == ["Every elevator button", "Touching the ceiling"]
  expect tab.count(css("#elevation-fizz .at-stake")) == 2
  expect elevation(tab, "fizz") == "YYRNNGGP" and tab.texts(css("#clock")) == ["7 pm"]

  helpers.accept(tab, "Unravel")
  expect elevation(tab, "fizz") == "YYRNNG" and tab.texts(css("#clock")) == ["8 pm"]
  expect tab.texts(css("#elevation-fizz .whereabouts")) == ["at the sill"]
  expect tab.texts(css(".stripe li")).last() == "The pigeon's heartbeat"
}

test "a choice that's declined, or left for another mitten, costs nothing" {
  tab = open_tab("/")
  pick(tab, "Eider")
  tab.click("Give up the red stripe")
  expect tab.texts(css("#reckoning li b")) == ["The hand at the hospital"]
  expect tab.has_text(css("#reckoning q"), "I covered three fingers.")
  tab.click(role(:button, each("Not yet", "Darn")))
  expect not tab.is_visible(role(:button, "Unravel"))
    and tab.count(css("#elevations .at-stake")) == 0
  expect elevation(tab, "eider") == "SSPRNNGG" and tab.texts(css("#clock")) == ["7 pm"]
}

test "Take back withdraws a card, and leaves its mitten in hand" {
  tab = open_tab("/")
  wait_hours(tab, 1)
  pick(tab, "Eider")
  tab.click("Give up the red stripe")
  expect tab.count(css("#reckoning")) == 1
  tab.click("Take back")
  expect tab.texts(css("#clock")) == ["7 pm"] and tab.count(css("#reckoning")) == 0
  expect tab.texts(css("#in-hand h2")) == ["Eider"] and tab.count(css(".stripe li")) == 8
}

test "the radiator takes a name while it's hot, and spares whoever waits" {
  set_time_limit(120s)
  tab = open_tab("/")
  wait_hours(tab, 5)
  pick(tab, "Biscuit")
  tab.click("Cross to the cubbies")
  expect tab.has_text(css("#caveat"), "hot until 1 am") and tab.count(css("#heat")) == 1
  expect tab.texts(css("#reckoning li b")) == ["The name Mo", "Being a goalpost"]
  wait_hours(tab, 1)
  expect tab.texts(css("#clock")) == ["1 am"] and tab.count(css("#heat")) == 0
  cross(tab, "Biscuit", "cubbies")
  expect elevation(tab, "biscuit") == "YYSSRNN"
}

test "two mittens can be paired only once they match" {
  tab = open_tab("/")
  cross(tab, "Fizz", "sill")
  expect not tab.is_visible("Biscuit and Fizz become a pair")
  give_up(tab, "Biscuit", "sky")
  tab.click("Biscuit and Fizz become a pair")
  expect tab.texts(css("#price")) == ["Costs no time and no rows"]
  helpers.accept(tab, "Pair them")
  expect tab.texts(css("#elevation-fizz .whereabouts")) == ["with Biscuit"]
  pick(tab, "Fizz")
  expect tab.count(css(".stripe li")) == 6 and tab.count(css("#in-hand button:not(.pin)")) == 0
}

test "README.md's example makes Monday's first pair, in the words that it gives" {
  tab = open_tab("/")
  tab.click(role(:button, "Fizz"))
  expect tab.is_visible("Snag the cuff, and cross to")
  tab.click(css("#in-hand button:has(small)", showing: "the sill"))
  expect tab.is_visible("Costs 1 hour and 2 rows")
  helpers.accept(tab, "Unravel")

  tab.click(role(:button, "Biscuit"))
  expect tab.has_text(css("#stripe-sky"), "Half a jam sandwich")
  tab.click(css("#stripe-sky button", text: "Give up"))
  helpers.accept(tab, "Unravel")
  expect tab.texts(css("#clock")) == ["9 pm"]

  helpers.pair(tab, "Biscuit and Fizz")
  expect tab.count(css(".stray:not(.safe)")) == 5 and tab.is_visible("10 hours left")
}

test "a choice that would doom someone says so beforehand" {
  set_time_limit(120s)
  tab = open_tab("/")
  tab.click("Wait an hour")
  expect tab.texts(css("#outlook")) == ["All seven can still be saved after this."]
  wait_hours(tab, 4)
  tab.click("Wait an hour")
  expect tab.texts(css("#outlook")) == ["After this, there's no way to save all seven."]
}

test "the pointer marks the rows at stake when it moves to a choice, and not when one appears under it" {
  set_time_limit(120s)
  tab = open_tab("/")
  pick(tab, "Eider")
  tab.point_at("Give up the navy stripe", 10.0, 10.0)
  expect tab.texts(css("#in-hand .at-stake")) == ["The good news", "One snowflake, carried"]
  tab.click("Give up the navy stripe")
  tab.press_in("Not yet", "enter")
  expect tab.count(css(".stripe li")) == 8 and tab.count(css(".at-stake")) == 0
}

test "a suggestion shows its cost like any other choice, and there's none once it's too late" {
  set_time_limit(120s)
  tab = open_tab("/")
  cross(tab, "Fizz", "sill")
  give_up(tab, "Biscuit", "sky")
  tab.click("Suggest")
  expect tab.texts(css("#reckoning h2")) == ["Biscuit and Fizz become a pair"]
  expect tab.texts(css("#elevation-fizz .whereabouts")) == ["at the sill"]
  wait_hours(tab, 5)
  expect tab.is_disabled("Suggest") and tab.count(css("#too-late")) == 1
  for _ in 0..5 { tab.click("Take back") }
  expect not tab.is_disabled("Suggest") and tab.count(css("#too-late")) == 0
}

test "pressing things at random breaks nothing" {
  set_time_limit(180s)
  tab = open_tab("/")
  tab.run_random_steps(80)
}
