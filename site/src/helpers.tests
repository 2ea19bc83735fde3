import test_tabs { BrowserTab, css }

const colors = ["red", "yellow", "green", "navy", "pink", "sky"]

// The initials beside an elevation, after checking them against its wool and its measurement.
pub fn elevation(tab: BrowserTab, name: Str) -> Text {
  initials = tab.texts(css("#elevation-{name} .initial")).join("")
  for color in colors {
    expect tab.count(css("#elevation-{name} .course.wool-{color}"))
      == initials.lower_ascii().bytes.count(initial => initial == color[0])
  }

  expect tab.texts(css("#elevation-{name} .row-count")) == ["{initials.size}"]
  initials
}
