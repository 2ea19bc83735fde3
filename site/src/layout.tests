// These measure the page, to see that everything fits and nothing runs into anything else.
import test_tabs { css, open_tab, role }
import ./helpers { pick, wait_hours }
import ./rules/solutions { solution }
import ./save_helpers { resume }

with test_tabs

test "the page fits a phone, and a cost comes up where it can be seen" {
  set_time_limit(120s)
  tab = open_tab("/")
  tab.resize(360, 740)
  pick(tab, "Admiral")
  expect not tab.overflows_horizontally(css("html"))
  tab.click("Cross to the basket")
  box = tab.bounding_box(css("#reckoning"))
  expect box.y >= 0.0 and box.y + box.height <= 740.0 and box.x + box.width <= 360.0
}

test "the clock fits the smallest phone at every hour" {
  set_time_limit(120s)
  tab = open_tab("/")
  tab.resize(320, 568)
  var spills = List<Text>()
  for hour in 0..=12 {
    resume(tab, :monday, List.filled(hour, :wait))
    if tab.overflows_horizontally(css("html")) { spills += tab.texts(css("#clock")) }
  }

  expect spills == []
}

test "the elevations' captions don't run together on a small laptop" {
  set_time_limit(120s)
  tab = open_tab("/")
  tab.resize(1100, 700)
  cashmere = tab.bounding_box(css("#elevation-cashmere .whereabouts"))
  expect not cashmere.overlaps(tab.bounding_box(css("#elevation-darn .whereabouts")))
}

test "at any width, nothing spills out of its panel, its button or its elevation" {
  set_time_limit(300s)
  tab = open_tab("/")

  // These are dusk with a mitten in hand, a cost on show, and the morning.
  (count, key) = each((0, "d"), (10, "s"), (15, "escape"))
  resume(tab, :monday, (solution(:monday) + [:end_night])[..count], pins: [
    :rude_word, :battle, :first_days, :party, :greenhouse, :waiting_room, :snowflake,
  ])
  tab.press(key)

  // Each layout is at its tightest just after it takes over from the one before.
  var spills = List<Text>()
  for width in [661, 1081] + List.filled_by(21, i => 320 + 60 * i) {
    tab.resize(width, 700)
    for part in ["html", "header", "section", ".papers", ".leaf", "button", ".elevation"] {
      if tab.overflows_horizontally(css(part)) { spills.push("{part} at {width}") }
    }
  }

  expect spills == []
}

test "Start over's question stands clear of the line below it, as the heading" {
  set_time_limit(120s)
  (width, height) = each((1440, 900), (390, 800))
  tab = open_tab("/")
  tab.resize(width, height)
  wait_hours(tab, 1)
  tab.click("Start over")
  question = tab.bounding_box(role(:heading, "Begin Monday night again?"))
  detail = tab.bounding_box(css("dialog p"))
  expect detail.y >= question.y + question.height + 6.0
  expect question.height >= 24.0

  tab.click("Cancel")
  expect tab.texts(css("#clock")) == ["8 pm"]
  tab.click("Start over")
  tab.click("Begin again")
  expect tab.texts(css("#clock")) == ["7 pm"]
}

test "no heading or paragraph runs into another, in any dialog or on any leaf of the desk" {
  set_time_limit(180s)
  (width, height) = each((1440, 900), (390, 800))
  tab = open_tab("/")
  tab.resize(width, height)
  var crowded = List<Text>()
  for (count, opener, part) in [
    (1, "Start over", "dialog"),
    (1, "How to play", "dialog"),
    (1, "Eider", "#desk"),
    (1, "Suggest", "#desk"),
    (15, "", "#desk"),
  ] {
    resume(tab, :monday, (solution(:monday) + [:end_night])[..count])
    if not opener.is_empty() { tab.click(role(:button, opener)) }
    boxes = tab.bounding_boxes(css("{part} :is(h2, h3, p)"))
    for i, box in boxes {
      if boxes[..i].any(other => other.overlaps(box)) { crowded.push("{part} after {opener}") }
    }

    tab.press("escape")
  }

  expect crowded == []
}
