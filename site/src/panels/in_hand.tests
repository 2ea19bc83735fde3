import test_tabs { BrowserTab, css, open_tab, role }
import ../helpers { elevation, pin }

with test_tabs

fn marked(tab: BrowserTab) -> List<Text> { tab.texts(css("#in-hand [aria-pressed=true]")) }

test "a memory is pinned by the pointer or the keyboard, and marked in the list and the elevation" {
  tab = open_tab("/")
  pin(tab, [:hospital])
  tab.press_in("Pin The name Ines", each("enter", "space"))
  expect marked(tab) == ["The name Ines", "The hand at the hospital"]
  expect tab.is_focused("Pin The name Ines")
  expect tab.count(css("#elevations .pin")) == 2
  expect tab.attribute(css("#elevation-eider"), "aria-description")
    == "pinned sky, sky, pink, pinned red, navy, navy, green, green"
  expect elevation(tab, "eider") == "SSPRNNGG" and tab.texts(css("#clock")) == ["7 pm"]
  expect tab.is_disabled("Take back")

  // Pressing it again takes it out. The hospital is the fourth row, and a row is 13 high.
  tab.click("Pin The name Ines")
  expect marked(tab) == ["The hand at the hospital"]
  expect tab.attribute(css("#elevation-eider .pin"), "transform")?.starts_with("translate(0 46.1")
    == true
}

test "an eighth pin is refused with the reason, until one is removed" {
  tab = open_tab("/")
  pin(tab, [:ines, :waiting_room, :pillow, :hospital, :good_news, :snowflake, :cocoa])
  expect tab.texts(role(:alert)) == []
  pin(tab, [:bracelet])
  expect tab.texts(role(:alert)) == ["A night can only have seven pins. Remove one first."]
  expect marked(tab).size == 7 and not marked(tab).has("The plastic bracelet")

  tab.click("Pin The good news")
  expect tab.texts(role(:alert)) == []
  pin(tab, [:bracelet])
  expect marked(tab).size == 7 and marked(tab).has("The plastic bracelet")
}

test "the reason for refusing a pin goes when another mitten is picked" {
  tab = open_tab("/")
  seven: List<Row> = [:ines, :waiting_room, :pillow, :hospital, :good_news, :snowflake, :cocoa]
  pin(tab, seven + [:bracelet])
  expect tab.texts(css("li:has(#pin-refused) > *"))
    == ["The plastic bracelet", "A night can only have seven pins. Remove one first."]
  for name in ["Darn", "Eider"] { helpers.pick(tab, name) }
  expect tab.texts(css("#in-hand h2")) == ["Eider"] and tab.texts(role(:alert)) == []
  expect tab.texts(css("#pins .name")) == seven.map(row => "{row.memory}")
}

test "a pinned row's yarn carries no pin into the twin" {
  tab = open_tab("/")
  pin(tab, [:battle])
  helpers.give_up(tab, "Admiral", "red")
  helpers.give_up(tab, "Darn", "sky")
  for color in ["sky", "pink", "yellow"] { helpers.give_up(tab, "Gosling", color) }
  helpers.give_up(tab, "Fizz", "navy")
  helpers.cross(tab, "Gosling", "basket")
  tab.click("Gosling knits a twin")
  helpers.accept(tab, "Knit")
  expect elevation(tab, "twin") == "RN" and tab.count(css("#elevations .pin")) == 0
}
