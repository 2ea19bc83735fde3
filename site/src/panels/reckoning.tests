// No claim says what a view draws, so these read each card and see that the page does as it said.
import test_tabs { BrowserTab, css, open_tab }
import ../helpers { pick }

with test_tabs

// The number that each of the target's texts begins with.
fn figures(tab: BrowserTab, selector: Str) -> List<Int> {
  tab.texts(css(selector)).map(text => text.cut(' ').0.to_int() else panic("there's no number"))
}

data Reading { hours_left: Int, in_mittens: Int, on_floor: Int }

fn reading(tab: BrowserTab) -> Reading {
  terms = figures(tab, "#tally .term")
  Reading { hours_left: figures(tab, "#hours-left")[0], in_mittens: terms[0], on_floor: terms[1] }
}

fn remembered(tab: BrowserTab, name: Str) -> List<Text> {
  pick(tab, name)
  tab.texts(css(".stripe li"))
}

test "every card of a night names the hours, the rows and the yarn that are then taken" {
  set_time_limit(180s)
  (day, twin_rows) = each(("Mon", 5), ("Tue", 6), ("Wed", 6), ("Thu", 6), ("Fri", 5))
  tab = open_tab("/")
  tab.click(day)
  while tab.count(css("#morning")) == 0 {
    before = reading(tab)
    tab.click("Suggest")
    (price, caveat) = (tab.texts(css("#price")), tab.texts(css("#caveat")).join(""))
    expect reading(tab) == before
    tab.click(css("#reckoning .primary"))

    after = reading(tab)
    (hours, rows) = (before.hours_left - after.hours_left, before.in_mittens - after.in_mittens)
    paid = "Costs {hours.with_noun("hour", "hours")} and {rows.with_noun("row", "rows")}"
    expect price == [paid.replace(" 0 hours", " no time").replace(" 0 rows", " no rows")]
    yarn = before.on_floor + rows - after.on_floor
    expect caveat.starts_with("It takes {yarn} rows of yarn off the floor.") == (yarn > 0)
  }

  expect tab.is_visible("All seven were kept.") and figures(tab, "#tally .term")[2] == twin_rows
}

test "a card lists just the memories that its mitten then forgets" {
  set_time_limit(120s)
  offer = each(
    "Give up the yellow stripe",
    "Give up the red stripe",
    "Cross to the stool",
    "Cross to the cubbies",
  )
  tab = open_tab("/")
  before = remembered(tab, "Biscuit")
  tab.click(offer)
  listed = tab.texts(css("#reckoning li b"))
  tab.click("Unravel")
  after = remembered(tab, "Biscuit")
  expect not listed.is_empty() and listed == before.filter(memory => not after.has(memory))
}

// Friday has no hour to spare, so its very first choice can be the fatal one.
test "a card's outlook is for the night as it would be after the choice" {
  tab = open_tab("/")
  tab.click("Fri")
  pick(tab, "Darn")
  tab.click("Cross to the basket")
  expect tab.texts(css("#outlook")) == ["All seven can still be saved after this."]
  tab.click("Wait an hour")
  expect tab.texts(css("#outlook")) == ["After this, there's no way to save all seven."]
}
