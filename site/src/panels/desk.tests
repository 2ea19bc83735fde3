// These measure the page, to see that what was picked or proposed can be seen.
import test_tabs { BoundingBox, BrowserTab, css, open_tab, wait }
import ../helpers

with test_tabs

fn lies_between(box: BoundingBox, top: F64, bottom: F64) -> Bool {
  // A browser scrolls by whole pixels.
  box.y > top - 1.0 and box.y + box.height < bottom + 1.0
}

// Whether every match is inside the window, and inside the box that it scrolls in.
fn is_in_view(tab: BrowserTab, selector: Str, scroller: Str, height: Int) -> Bool {
  frame = tab.bounding_box(css(scroller))
  tab.bounding_boxes(css(selector))
    .all(box => lies_between(box, max(frame.y, 0.0), min(frame.y + frame.height, F64(height))))
}

test "on a phone, picking Darn shows her name and a choice, and the choice shows its cost" {
  set_time_limit(120s)
  tab = open_tab("/")
  tab.resize(390, 800)
  tab.tap(css(each("#elevation-darn", "#stray-darn")))
  wait(1s)
  expect tab.texts(css("#in-hand h2")) == ["Darn"]
  expect is_in_view(tab, "#in-hand h2, .stripe:first-child button", ".papers", 800)

  tab.tap("Give up the yellow stripe")
  expect tab.texts(css("#reckoning li b"))
    == ["Having been a cardigan", "Four first days of school"]
  expect is_in_view(tab, "#price, #reckoning li", "#reckoning", 800)
  expect helpers.elevation(tab, "darn") == "PYYSSRGG"
}

test "on a large screen, picking Darn scrolls nothing" {
  set_time_limit(120s)
  tab = open_tab("/")
  tab.resize(1440, 900)
  tops = css("h1, .scene, .papers > :first-child")
  before = tab.bounding_boxes(tops).map(box => box.y)
  tab.click(css(each("#elevation-darn", "#stray-darn")))
  wait(1s)
  expect tab.texts(css("#in-hand h2")) == ["Darn"]
  expect tab.bounding_boxes(tops).map(box => box.y) == before
}
