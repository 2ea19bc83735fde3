import test_tabs { css, open_tab, role }
import ./helpers { cross, elevation, give_up, pick, wait_hours }
import ./rules/solutions { solution }
import ./save_helpers { resume }

with test_tabs

test "the night opens on seven whole mittens, no two alike" {
  tab = open_tab("/")
  expect ["admiral", "biscuit", "cashmere", "darn", "eider", "fizz", "gosling"].map(
    name => elevation(tab, name)
  ) == ["SSYYRGGP", "YYSSRNNG", "PYYRGGNN", "PYYSSRGG", "SSPRNNGG", "YYRNNGGP", "SSPYYRNN"]
  expect tab.texts(css("#elevation-fizz .whereabouts")) == ["at the pegs"]
}

test "a crossing shows its cost first, and then costs just that" {
  tab = open_tab("/")
  pick(tab, "Fizz")
  expect tab.texts(css(".crossing small")) == ["2 rows", "1 row", "1 row"]
  tab.click("Cross to the sill")
  expect tab.texts(css("#price")) == ["Costs 1 hour and 2 rows"]
  expect tab.texts(css("#reckoning li b")) == ["Every elevator button", "Touching the ceiling"]
  expect tab.count(css("#elevation-fizz .at-stake")) == 2
  expect elevation(tab, "fizz") == "YYRNNGGP" and tab.texts(css("#clock")) == ["7 pm"]

  helpers.accept(tab, "Unravel")
  expect elevation(tab, "fizz") == "YYRNNG" and tab.texts(css("#clock")) == ["8 pm"]
  expect tab.texts(css("#elevation-fizz .whereabouts")) == ["at the sill"]
  expect tab.texts(css(".stripe li")).last() == "The pigeon's heartbeat"
}

test "a choice that's declined, or left for another mitten, costs nothing" {
  tab = open_tab("/")
  pick(tab, "Eider")
  tab.click("Give up the red stripe")
  expect tab.texts(css("#reckoning li b")) == ["The hand at the hospital"]
  expect tab.has_text(css("#reckoning q"), "I covered three fingers.")
  tab.click(role(:button, each("Not yet", "Darn")))
  expect not tab.is_visible(role(:button, "Unravel"))
    and tab.count(css("#elevations .at-stake")) == 0
  expect elevation(tab, "eider") == "SSPRNNGG" and tab.texts(css("#clock")) == ["7 pm"]
}

test "the radiator takes a name while it's hot, and spares whoever waits" {
  set_time_limit(120s)
  tab = open_tab("/")
  wait_hours(tab, 5)
  pick(tab, "Biscuit")
  tab.click("Cross to the cubbies")
  expect tab.has_text(css("#caveat"), "hot until 1 am") and tab.count(css("#heat")) == 1
  expect tab.texts(css("#reckoning li b")) == ["The name Mo", "Being a goalpost"]
  wait_hours(tab, 1)
  expect tab.texts(css("#clock")) == ["1 am"] and tab.count(css("#heat")) == 0
  cross(tab, "Biscuit", "cubbies")
  expect elevation(tab, "biscuit") == "YYSSRNN"
}

test "two mittens are offered as a pair only once they match" {
  tab = open_tab("/")
  cross(tab, "Fizz", "sill")
  expect not tab.is_visible("Biscuit and Fizz become a pair")
  give_up(tab, "Biscuit", "sky")
  tab.click("Biscuit and Fizz become a pair")
  expect tab.texts(css("#price")) == ["Costs no time and no rows"]
  helpers.accept(tab, "Pair them")
  expect tab.texts(css("#elevation-fizz .whereabouts")) == ["with Biscuit"]
  pick(tab, "Fizz")
  expect tab.count(css(".stripe li")) == 6 and tab.count(css("#in-hand button:not(.pin)")) == 0
}

test "a choice that would doom someone says so beforehand" {
  set_time_limit(120s)
  tab = open_tab("/")
  tab.click("Wait an hour")
  expect tab.texts(css("#outlook")) == ["All seven can still be saved after this."]
  wait_hours(tab, 4)
  tab.click("Wait an hour")
  expect tab.texts(css("#outlook")) == ["After this, there's no way to save all seven."]
}

test "a cost is withdrawn when another tab changes the night under it" {
  (tab, other) = (open_tab("/"), open_tab("/"))
  pick(tab, "Fizz")
  tab.click("Cross to the sill")
  give_up(other, "Fizz", "green")
  expect not tab.is_visible(role(:button, "Unravel"))
  expect elevation(tab, "fizz") == "YYRNNP"
}

test "the pointer marks the rows at stake when it moves to a choice, and not when one appears under it" {
  set_time_limit(120s)
  tab = open_tab("/")
  pick(tab, "Eider")
  tab.point_at("Give up the navy stripe", 10.0, 10.0)
  expect tab.texts(css("#in-hand .at-stake")) == ["The good news", "One snowflake, carried"]
  tab.click("Give up the navy stripe")
  tab.press_in("Not yet", "enter")
  expect tab.count(css(".stripe li")) == 8 and tab.count(css(".at-stake")) == 0
}

test "a suggestion shows its cost like any other choice, and there's none once it's too late" {
  set_time_limit(120s)
  tab = open_tab("/")
  cross(tab, "Fizz", "sill")
  give_up(tab, "Biscuit", "sky")
  tab.click("Suggest")
  expect tab.texts(css("#reckoning h2")) == ["Biscuit and Fizz become a pair"]
  expect tab.texts(css("#elevation-fizz .whereabouts")) == ["at the sill"]
  wait_hours(tab, 5)
  expect tab.is_disabled("Suggest") and tab.count(css("#too-late")) == 1
  for _ in 0..5 { tab.click("Take back") }
  expect not tab.is_disabled("Suggest") and tab.count(css("#too-late")) == 0
}

test "the page fits a phone, and a cost comes up where it can be seen" {
  set_time_limit(120s)
  tab = open_tab("/")
  tab.resize(360, 740)
  pick(tab, "Admiral")
  expect not tab.overflows_horizontally(css("html"))
  tab.click("Cross to the basket")
  box = tab.bounding_box(css("#reckoning"))
  expect box.y >= 0.0 and box.y + box.height <= 740.0 and box.x + box.width <= 360.0
}

// On a phone that's scrolled to the bottom, the accepting button comes up under the pointer.
test "a double click shows a cost and doesn't accept it" {
  set_time_limit(120s)
  tab = open_tab("/")
  tab.resize(360, 740)
  tab.point_at(css("#desk footer"), 5.0, 70.0)
  tab.double_click("Wait an hour")
  expect tab.texts(css("button:hover")) == ["Let the hour pass"]
  expect tab.texts(css("#clock")) == ["7 pm"] and tab.is_visible("Let the hour pass")
}

test "pressing things at random breaks nothing" {
  set_time_limit(180s)
  tab = open_tab("/")
  tab.run_random_steps(80)
}

test "the elevations' captions don't run together on a small laptop" {
  set_time_limit(120s)
  tab = open_tab("/")
  tab.resize(1100, 700)
  cashmere = tab.bounding_box(css("#elevation-cashmere .whereabouts"))
  expect not cashmere.overlaps(tab.bounding_box(css("#elevation-darn .whereabouts")))
}

test "at any width, nothing spills out of its panel, its button or its elevation" {
  set_time_limit(300s)
  tab = open_tab("/")

  // These are dusk with a mitten in hand, a cost on show, and the morning.
  (count, key) = each((0, "d"), (10, "s"), (15, "escape"))
  resume(tab, :monday, (solution(:monday) + [:end_night])[..count], pins: [
    :rude_word, :battle, :first_days, :party, :greenhouse, :waiting_room, :snowflake,
  ])
  tab.press(key)

  // Each layout is at its tightest just after it takes over from the one before.
  var spills = List<Text>()
  for width in [661, 1081] + List.filled_by(21, i => 320 + 60 * i) {
    tab.resize(width, 700)
    for part in ["html", "header", "section", ".papers", ".leaf", "button", ".elevation"] {
      if tab.overflows_horizontally(css(part)) { spills.push("{part} at {width}") }
    }
  }

  expect spills == []
}

test "Start over's question stands clear of the line below it, as the heading" {
  set_time_limit(120s)
  (width, height) = each((1440, 900), (390, 800))
  tab = open_tab("/")
  tab.resize(width, height)
  wait_hours(tab, 1)
  tab.click("Start over")
  question = tab.bounding_box(role(:heading, "Begin Monday night again?"))
  detail = tab.bounding_box(css("dialog p"))
  expect detail.y >= question.y + question.height + 6.0
  expect question.height >= 24.0

  tab.click("Cancel")
  expect tab.texts(css("#clock")) == ["8 pm"]
  tab.click("Start over")
  tab.click("Begin again")
  expect tab.texts(css("#clock")) == ["7 pm"]
}

test "no heading or paragraph runs into another, in any dialog or on any leaf of the desk" {
  set_time_limit(180s)
  (width, height) = each((1440, 900), (390, 800))
  tab = open_tab("/")
  tab.resize(width, height)
  var crowded = List<Text>()
  for (count, opener, part) in [
    (1, "Start over", "dialog"),
    (1, "How to play", "dialog"),
    (1, "Eider", "#desk"),
    (1, "Suggest", "#desk"),
    (15, "", "#desk"),
  ] {
    resume(tab, :monday, (solution(:monday) + [:end_night])[..count])
    if not opener.is_empty() { tab.click(role(:button, opener)) }
    boxes = tab.bounding_boxes(css("{part} :is(h2, h3, p)"))
    for i, box in boxes {
      if boxes[..i].any(other => other.overlaps(box)) { crowded.push("{part} after {opener}") }
    }

    tab.press("escape")
  }

  expect crowded == []
}

test "the clock fits the smallest phone at every hour" {
  set_time_limit(120s)
  tab = open_tab("/")
  tab.resize(320, 568)
  var spills = List<Text>()
  for hour in 0..=12 {
    resume(tab, :monday, List.filled(hour, :wait))
    if tab.overflows_horizontally(css("html")) { spills += tab.texts(css("#clock")) }
  }

  expect spills == []
}
