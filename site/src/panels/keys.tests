import test_tabs { css, open_tab, role }
import ../helpers { elevation }

with test_tabs

test "a choice can be made, and taken back, from the keyboard" {
  tab = open_tab("/")
  tab.press("e")
  tab.press_in("Give up the red stripe", "enter")

  // The focus goes to the cost and not to its button, so a held Enter accepts nothing.
  expect tab.is_focused(css("#reckoning"))
  tab.press("enter")
  expect elevation(tab, "eider") == "SSPRNNGG"
  tab.press("tab")
  tab.press("enter")
  expect elevation(tab, "eider") == "SSPNNGG"
  tab.press("z")
  expect elevation(tab, "eider") == "SSPRNNGG"
}

test "a held Z takes back just one choice" {
  tab = open_tab("/")
  helpers.wait_hours(tab, 3)
  expect tab.texts(css("#clock")) == ["10 pm"]
  tab.key_down("z")
  for _ in 0..3 { tab.key_repeat("z") }
  tab.key_up("z")
  expect tab.texts(css("#clock")) == ["9 pm"]
}

test "the shortcuts do nothing behind Start over's question, and Escape closes it" {
  tab = open_tab("/")
  helpers.wait_hours(tab, 2)
  tab.click("Start over")
  for key in ["z", "w"] { tab.press(key) }
  expect tab.count(role(:dialog)) == 1
  expect tab.texts(css("#clock")) == ["9 pm"] and tab.count(css("#reckoning")) == 0
  tab.press("escape")
  expect tab.count(role(:dialog)) == 0 and tab.texts(css("#clock")) == ["9 pm"]
}

test "Escape declines the cost first, and then puts the mitten down" {
  tab = open_tab("/")
  tab.press("g")
  tab.press("w")
  expect tab.texts(css("#desk h2")) == ["Everyone waits"]
  tab.press("escape")
  expect tab.texts(css("#desk h2")) == ["Gosling"]
  tab.press("escape")
  expect tab.is_visible("Pick a mitten to begin.")
}

test "the rules can be read again, with tonight's hour for the radiator" {
  tab = open_tab("/")
  tab.click("Thu")
  tab.click("How to play")
  expect tab.has_text(role(:dialog), "until 4 am it scorches")
  tab.click("Close")
  expect tab.count(role(:dialog)) == 0
}

test "the keyboard can find out what the number beside a night means" {
  tab = open_tab("/")
  tab.press("?")
  expect tab.has_text(role(:dialog), "most memories kept with all seven saved")
}

test "the help explains pins, the best ending and each way that a pin can stand" {
  tab = open_tab("/")
  tab.press("?")
  expect tab.texts(css(".about-pins b"))
    == ["pin", "best ending", "safe", "can be kept", "out of reach", "forgotten"]
  expect tab.has_text(role(:dialog), "up to seven pins, dearest first")
  expect tab.has_text(role(:dialog), "no pins offers you those of the nearest earlier night")
}

test "all through a night, whatever a tooltip says is in How to play too" {
  set_time_limit(120s)
  tab = open_tab("/")
  tab.press("?")
  help = tab.texts(role(:dialog)).join("").lower_ascii()
  tab.click("Close")

  // The zoom buttons are Stet's own.
  tooltip = ":is([title]:not(#stage button), :has(> title))"
  var tooltips = Set<Text>()
  helpers.follow_suggest(tab, by_keyboard: true, look: () => {
    for element in helpers.selectors_in(tab, "body", tooltip) {
      tooltips.add(tab.attribute(css(element), "title") else tab.name_of(css(element)))
    }
  })

  expect not tooltips.is_empty()
  expect tooltips.keys().filter(words => not help.contains(words.lower_ascii())) == []
}
