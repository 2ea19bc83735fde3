// These measure the page, to see that what was picked or proposed can be seen.
import test_tabs { BoundingBox, BrowserTab, becomes_true, css, open_tab, wait }
import ../helpers
import ../save_helpers { resume }

with test_tabs

fn lies_between(box: BoundingBox, top: F64, bottom: F64) -> Bool {
  // A browser scrolls by whole pixels.
  box.y > top - 1.0 and box.y + box.height < bottom + 1.0
}

// Whether every match is inside the window, and inside the box that it scrolls in.
fn is_in_view(tab: BrowserTab, selector: Str, scroller: Str, height: Int) -> Bool {
  frame = tab.bounding_box(css(scroller))
  tab.bounding_boxes(css(selector))
    .all(box => lies_between(box, max(frame.y, 0.0), min(frame.y + frame.height, F64(height))))
}

test "on a phone, picking Darn shows her name and a choice, and the choice shows its cost" {
  set_time_limit(120s)
  tab = open_tab("/")
  tab.resize(390, 800)
  tab.tap(css(each("#elevation-darn", "#stray-darn")))
  wait(1s)
  expect tab.texts(css("#in-hand h2")) == ["Darn"]
  expect is_in_view(tab, "#in-hand h2, .stripe:first-child .give-up", ".papers", 800)

  tab.tap("Give up the yellow stripe")
  expect tab.texts(css("#reckoning li b"))
    == ["Having been a cardigan", "Four first days of school"]
  expect is_in_view(tab, "#price, #reckoning li", "#reckoning", 800)
  expect helpers.elevation(tab, "darn") == "PYYSSRGG"
}

test "on a large screen, picking Darn scrolls nothing" {
  set_time_limit(120s)
  tab = open_tab("/")
  tab.resize(1440, 900)
  tops = css("h1, .scene, .papers > :first-child")
  before = tab.bounding_boxes(tops).map(box => box.y)
  tab.click(css(each("#elevation-darn", "#stray-darn")))
  wait(1s)
  expect tab.texts(css("#in-hand h2")) == ["Darn"]
  expect tab.bounding_boxes(tops).map(box => box.y) == before
}

// These have each of the three layouts, in windows that are too short for all of the desk.
const windows = [(320, 568), (390, 800), (844, 390), (1024, 700), (1280, 400), (1280, 560)]

// Leaves the page and the desk at their very top, or at their very bottom.
fn scroll_to_end(tab: BrowserTab, is_bottom: Bool) {
  if is_bottom {
    tab.hover(css(".papers .leaf > :last-child"))
    tab.hover(css("#desk footer"))
  } else {
    tab.hover(css(".papers h2"))
    tab.hover(css("h1"))
  }
}

const name_and_choice = "#in-hand h2, .stripe:nth-child(1 of :has(.give-up:enabled)) .give-up"

test "however a mitten is picked, and from wherever, its name and first choice come into view" {
  set_time_limit(240s)
  (width, height) = each(windows)
  tab = open_tab("/")
  tab.resize(width, height)

  // Fizz is left with three rows, so his first stripe is one that he can't give up.
  resume(tab, :monday, [:give_up(:fizz, :pink), :give_up(:fizz, :green), :give_up(:fizz, :navy)])
  for is_bottom in [false, true] {
    for way, name in ["Fizz", "Darn", "Admiral"] {
      scroll_to_end(tab, is_bottom)
      match way {
        0 => tab.press("f")
        1 => tab.click(css("#elevation-darn"))
        else => tab.click(css("#stray-admiral"))
      }

      expect tab.texts(css("#in-hand h2")) == [name]
      expect is_in_view(tab, name_and_choice, ".papers", height)
    }

    // Gosling's name and first choice are where Admiral's were, so they can be seen already.
    before = tab.bounding_boxes(css("h1, {name_and_choice}")).map(box => box.y)
    tab.press("g")
    expect tab.bounding_boxes(css("h1, {name_and_choice}")).map(box => box.y) == before
  }
}

test "a mitten that Suggest picked comes into view when its cost is declined" {
  set_time_limit(120s)
  (width, height) = each(windows)
  tab = open_tab("/")
  tab.resize(width, height)
  for uses_key in [true, false] {
    scroll_to_end(tab, false)
    tab.press("s")
    if uses_key { tab.press("escape") } else { tab.click("Not yet") }
    expect is_in_view(tab, name_and_choice, ".papers", height)
    tab.press("escape")
  }
}

test "however a choice is proposed, and from wherever, its cost comes into view" {
  set_time_limit(240s)
  (width, height) = each(windows)
  tab = open_tab("/")
  tab.resize(width, height)
  (cost, scroller) = ("#reckoning h2, #price", if width > 1080 { ".papers" } else { "#reckoning" })
  tab.press("b")

  // Three rows make the tallest card. Each of the others takes the place of a card that's been
  // scrolled through, and the last is the same choice again.
  scroll_to_end(tab, true)
  tab.click("Cross to the stool")
  expect is_in_view(tab, cost, scroller, height)
  for way in [
    "#from-sill-to-cubbies", "#from-sill-to-stool", "#from-sill-to-stool", "w", "s", "s",
  ] {
    scroll_to_end(tab, true)
    if way.size == 1 { tab.press(way) } else { tab.fire_event(css(way), "click") }
    expect is_in_view(tab, cost, scroller, height)
  }
}

test "on a phone, accepting a cost goes back to the model" {
  set_time_limit(120s)
  tab = open_tab("/")
  tab.resize(390, 800)
  helpers.give_up(tab, "Darn", "yellow")
  expect is_in_view(tab, "#stage", "main", 800)
}

test "on a phone, pins can be tapped in and put in order, and what they're told can be seen" {
  set_time_limit(120s)
  tab = open_tab("/")
  tab.resize(390, 800)
  resume(tab, :friday, [], pins: [:tobias, :mo, :ottilie, :bea, :rude_word, :on_purpose])
  tab.tap(css("#elevation-cashmere"))
  for label in ["Pin Rescuing the worms", "Pin The tissue paper"] {
    wait(1s)
    tab.tap(label)
  }

  expect tab.count(css("#pin-refused")) == 1 and is_in_view(tab, "#pin-refused", "main", 800)
  expect tab.bounding_boxes(css("#in-hand .pin, #pins button"))
    .all(box => box.height >= 24.0 and box.width >= 24.0)
  tab.tap("Move up pin 7, Rescuing the worms")
  expect tab.texts(css("#pins .name"))[5] == "Rescuing the worms"
  expect not tab.overflows_horizontally(css("html"))

  // This is the tallest kind of card, with three rows that are all pinned.
  resume(tab, :monday, [], pins: [:party, :cement, :goalpost, :kofi, :hospital])
  tab.press("b")
  tab.tap("Cross to the stool")
  expect tab.count(css("#reckoning .pinned")) == 3
  expect is_in_view(tab, "#proposal, #reckoning :is(li, p, button)", "#reckoning", 800)
}

test "on a large screen, the latest scene stays in view as pins take room from the conversation" {
  set_time_limit(120s)
  tab = open_tab("/")
  tab.resize(1440, 900)
  helpers.wait_hours(tab, 3)
  helpers.pin(tab, [:ines, :waiting_room, :pillow, :hospital, :good_news, :snowflake, :cocoa])
  expect becomes_true(5s, () => is_in_view(tab, ".scene:last-child h2", "#talk", 900))
  expect is_in_view(tab, "#best-ending, #pins li", "#pinned", 900)
}

test "on a phone, the keyboard uses Monday's seven names on Friday, and they all come into view" {
  set_time_limit(120s)
  tab = open_tab("/")
  tab.resize(390, 800)
  helpers.pin(tab, [:tobias, :mo, :ottilie, :ruth, :ines, :kofi, :bea])
  tab.click("Fri")

  // Suggest is the desk's last button, until there's something to take back.
  tab.focus("Suggest")
  tab.press("tab")
  expect tab.is_focused("Use Monday's pins")
  expect is_in_view(tab, "#pin-offer button", "main", 800)
  tab.press(each("enter", "space"))
  (kept, lost) = ("can be kept", "out of reach")
  expect tab.texts(css("#pins .name"))
    == ["Tobias", "Mo", "Ottilie", "Ruth", "Ines", "Kofi", "Bea"].map(name => "The name {name}")
  expect helpers.standings(tab) == [kept, kept, kept, lost, lost, lost, kept]
  expect helpers.best_ending(tab) == 34 and tab.count(css("#pin-offer")) == 0
  expect is_in_view(tab, "#best-ending, #pins li", "#pinned", 800)

  // The focus stays with the pins, and on none of their buttons, so a held key removes nothing.
  expect tab.is_focused(css("#pinned"))
  helpers.pin(tab, [:swing])
  expect tab.count(css("#pins li")) == 7 and tab.count(css("#pin-refused")) == 1
}

test "an offer of seven pins fits any window, and no pin's button comes up where its own was" {
  set_time_limit(240s)
  (width, height) = each(windows)
  tab = open_tab("/")
  tab.resize(width, height)
  resume(tab, :wednesday, [], pins: [
    :rude_word, :battle, :first_days, :party, :greenhouse, :waiting_room, :snowflake,
  ])
  tab.click("Fri")
  if width > 1080 {
    expect is_in_view(tab, "#pin-offer button", "#pinned", height)
  }

  for part in ["html", "#pinned", "#pin-offer button"] {
    expect not tab.overflows_horizontally(css(part))
  }

  button = tab.bounding_box(css("#pin-offer button"))
  expect button.height >= 24.0
  tab.click("Use Wednesday's pins")
  expect tab.count(css("#pins li")) == 7
  expect tab.bounding_boxes(css("#pins button")).all(box => box.x >= button.x + button.width)
}
