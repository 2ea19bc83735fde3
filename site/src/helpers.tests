import test_tabs { BrowserTab, css, role, wait }
import ./rules/mittens { Row }

pub const colors = ["red", "yellow", "green", "navy", "pink", "sky"]
pub const lost_save_notice = "Your saved game couldn't be read, so the week starts afresh."

// The initials beside an elevation, after checking them against its wool and its measurement.
pub fn elevation(tab: BrowserTab, name: Str) -> Text {
  initials = tab.texts(css("#elevation-{name} .initial")).join("")
  for color in colors {
    expect tab.count(css("#elevation-{name} .course.wool-{color}"))
      == initials.lower_ascii().bytes.count(initial => initial == color[0])
  }

  expect tab.texts(css("#elevation-{name} .row-count")) == ["{initials.size}"]
  initials
}

// A selector of its own for each element inside `parent` that's of a `kind`, such as ":is(button)".
pub fn selectors_in(tab: BrowserTab, parent: Str, kind: Str) -> List<Text> {
  total = tab.count(css("{parent} {kind}"))
  var found = List<Text>(), position = 0
  while found.size < total {
    position += 1
    child = "{parent} > :nth-child({position})"
    if tab.count(css(child + kind)) == 1 { found.push(child) }
    found += selectors_in(tab, child, kind)
  }

  found
}

// A selector for each thing that can be pressed. The zoom buttons are left out, since they're
// Stet's own and need Chromium.
pub fn controls_in(tab: BrowserTab) -> List<Text> {
  pressable = ":is(button:not([disabled], #stage *), [role=tab], .stray, .length)"
  selectors_in(tab, "body", pressable)
}

// A real click in the model would need Chromium, which is much slower.
pub fn press_control(tab: BrowserTab, control: Str) {
  if tab.count(css(control + ":is(#stage *)")) == 1 {
    tab.fire_event(css(control), "click")
  } else {
    tab.click(css(control))
  }
}

pub fn pick(tab: BrowserTab, name: Str) {
  if tab.texts(css("#in-hand h2")) != [name] { tab.click(css("#elevation-{name.lower_ascii()}")) }
}

pub fn pin(tab: BrowserTab, rows: [Row]) {
  for row in rows {
    pick(tab, row.owner.title)
    tab.click("Pin {row.memory}")
  }
}

pub fn standings(tab: BrowserTab) -> List<Text> { tab.texts(css("#pins .standing")) }

// How many memories the page says that the best ending has.
pub fn best_ending(tab: BrowserTab) -> Int? {
  words = tab.texts(css("#best-ending")).join("")
  (try (try words.strip_prefix("The best ending has ")).strip_suffix(" memories.")).to_int()
}

// Whether a word is on the page, for the eye or for a screen reader.
pub fn mentions(tab: BrowserTab, word: Str) -> Bool {
  attributes = ["aria-label", "aria-description", "title", "id", "class"]
  tab.screen().contains(word) or attributes.any(name => tab.count(css("[{name}*={word}]")) > 0)
}

// A press on a card's button is only sure to count once the card has been up for half a second.
pub fn read_card() { wait(500ms) }

pub fn accept(tab: BrowserTab, button: Str) {
  read_card()
  tab.click(button)
}

pub fn cross(tab: BrowserTab, name: Str, place: Str) {
  pick(tab, name)
  tab.click("Cross to the {place}")
  accept(tab, "Unravel")
}

pub fn give_up(tab: BrowserTab, name: Str, color: Str) {
  pick(tab, name)
  tab.click("Give up the {color} stripe")
  accept(tab, "Unravel")
}

pub fn wait_hours(tab: BrowserTab, hours: Int) {
  for _ in 0..hours {
    tab.click("Wait an hour")
    accept(tab, "Let the hour pass")
  }
}

pub fn pair(tab: BrowserTab, names: Str) {
  tab.click(role(:button, "{names} become a pair"))
  accept(tab, "Pair them")
}

pub fn end_night(tab: BrowserTab) {
  tab.click("Lie still for the caretaker")
  accept(tab, "Let morning come")
}

pub fn do_nothing() {}

// Accepts every suggestion until morning, and calls `look` after each click or key.
pub fn follow_suggest(tab: BrowserTab, by_keyboard: Bool = false, look: fn() = do_nothing) {
  while tab.count(css("#morning")) == 0 {
    if by_keyboard {
      for key in ["s", "tab", "enter"] {
        tab.press(key)
        look()
      }
    } else {
      tab.click("Suggest")
      look()
      accept(tab, css("#reckoning .primary"))
      look()
    }
  }
}
